.scoreboard { container-type: inline-size; position: relative; display: grid; grid-template: repeat(3, auto) / 1fr auto 1fr; gap: 0.3em 0.5em; overflow: hidden; padding: 1.5em 1em 1.8em; border-radius: var(--radius); background: var(--ink); color: #f5f5f4; text-align: center }
.scoreboard::after { content: ""; position: absolute; inset: auto 0 0; height: 8px; background: var(--hazard) }
.versus { grid-area: 2 / 2; align-self: center; color: #a8a29e; font: 700 1.3em var(--font-heading); text-transform: uppercase }

.tally { display: grid; grid-area: 1 / 1 / -1; grid-template-rows: subgrid; align-items: center; min-width: 0 }
.tally:last-child { grid-column: 3 }
.tally > *, .verdict > * { max-width: none; margin: 0 }
.tally h2 { font-size: clamp(1.2em, 3vw, 2em); line-height: 1.1; overflow-wrap: anywhere }
.tally h2 :global(svg) { display: inline; width: 0.8em; height: 0.8em; margin-inline-end: 0.3em; vertical-align: baseline }
.tally.winner h2 { color: var(--yellow) }

/* The touches are larger than the time, since they count for more. */
.figures { display: flex; flex-wrap: wrap; align-items: baseline; justify-content: center; gap: 0 0.45em; font: 700 clamp(2.6em, 6vw, 4em) / 1.05 var(--font-heading) }
.figures :global(.touches) { align-items: baseline }
.figures :global(.touches svg) { width: 0.7em; height: 0.7em }
.time { color: #d6d3d1; font-size: 0.5em; font-variant-numeric: tabular-nums }
.figures.waiting { padding-block: 0.6em; color: #a8a29e; font-size: 1.3em; font-weight: 400 }
@container (max-width: 40rem) {
  .figures { flex-direction: column; align-items: center }
}
.basis { color: #a8a29e; font-size: 0.85em }

[role=status]:empty { display: none }
.verdict { display: grid; gap: 0.3em; padding: 1em 1.25em; border-radius: var(--radius); background: var(--muted); text-align: center }
.verdict h2 { font-size: 1.4em }
.verdict.final, .verdict.target { background: var(--yellow); color: var(--ink) }
.verdict.changed, .verdict.protested { margin-bottom: 0.5em; background: var(--cone); color: white }
.verdict.target:has(ul) h2 { font-size: 1.1em; letter-spacing: 0.06em; text-transform: uppercase }
.verdict ul { margin: 0; padding: 0; list-style: none; font: 700 clamp(1.35em, 3vw, 1.9em) / 1.2 var(--font-heading) }
.verdict li { margin: 0 }
.verdict li + li::before { content: "or"; display: block; font-size: 0.65em; font-weight: 400 }
