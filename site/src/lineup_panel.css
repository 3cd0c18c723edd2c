.seeds { display: grid; grid-template-columns: minmax(0, 1fr); gap: 0.4rem; margin: 0; padding: 0; list-style: none }
ol.seeds li { min-width: 0; margin: 0 }
.entrant { display: flex; flex: 1; align-items: center; gap: 0.6rem; min-width: 0 }
.seed { flex: none; min-width: 1.4em; color: var(--muted-foreground); font-variant-numeric: tabular-nums; text-align: end }
.name { flex: 1; min-width: 0; font-weight: 500; overflow-wrap: anywhere }
.picker :global(input) { width: 100% }
