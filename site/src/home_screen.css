.standing { display: flex; align-items: center; gap: 0.6rem; margin-top: 0.5rem }
