.stopwatch { width: 100%; height: 3.25rem; font-size: 1.1rem; font-variant-numeric: tabular-nums }
.stopwatch.running { border-color: var(--cone); background: var(--cone); color: white }
