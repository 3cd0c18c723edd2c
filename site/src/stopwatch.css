.clock { display: flex; gap: 0.5rem }
.clock button { height: 3.25rem }
.clock button + button { width: 5.5rem; line-height: 1.15; white-space: normal }
.stopwatch { flex: 1; font-size: 1.1rem; font-variant-numeric: tabular-nums }
.stopwatch.running { border-color: var(--cone); background: var(--cone); color: white }
