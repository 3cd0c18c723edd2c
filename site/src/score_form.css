/* These are pressed with a thumb, by someone who is watching a truck. */
.fields { display: flex; flex-wrap: wrap; align-items: start; gap: 0.75rem }
.fields > div { flex: 1 1 6rem; min-width: 0 }
.fields input { width: 100%; height: 3rem; font-size: 1.3rem; font-variant-numeric: tabular-nums; text-align: center }
.stepper { flex: 1 1 9.5rem; min-width: 0; display: grid; grid-template-columns: 3rem minmax(0, 1fr) 3rem; align-items: end; gap: 0.3rem; margin: 0; padding: 0; border: 0 }
.stepper label { justify-items: center; grid-template-columns: minmax(0, 1fr); white-space: nowrap }
.stepper button { height: 3rem; padding: 0 }
.stepper :global(.field-error) { grid-column: 1 / -1; order: 1 }
.consequence { font-weight: 600 }
