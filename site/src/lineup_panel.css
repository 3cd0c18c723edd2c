.seeds { display: grid; gap: 0.4rem; margin: 0; padding: 0; list-style: none }
ol.seeds li { display: flex; align-items: center; gap: 0.6rem; margin: 0 }
.seed { flex: none; min-width: 1.4em; color: var(--muted-foreground); font-variant-numeric: tabular-nums; text-align: end }
.name { flex: 1; min-width: 0; overflow: hidden; font-weight: 500; text-overflow: ellipsis; white-space: nowrap }
