.duel { width: 100%; max-width: 56rem; margin-inline: auto }
.back { display: inline-flex; align-items: center; gap: 0.3rem; color: var(--muted-foreground); text-decoration: none }
.back:hover { color: var(--foreground) }

/* Each driver's runs are under their name on the scoreboard. */
.runs { display: grid; grid-template-columns: minmax(0, 1fr); gap: 0.75rem 1rem }
@media (min-width: 44rem) {
  .runs { grid-template-columns: repeat(2, minmax(0, 1fr)) }
}

/* On a phone, the run that a marshal is timing comes first, so that they needn't scroll. */
@media (width < 44rem), (height < 32rem) {
  .runs:has(:global(.entering)) { display: contents }
  .runs :global(.entering) { order: -1 }
}
@media (orientation: portrait) {
  .duel > hgroup { order: -2 }
}

.swap { grid-column: 1 / -1; max-width: none; margin: 0; display: flex; align-items: center; gap: 0.5rem; color: var(--muted-foreground); font: 700 0.85rem var(--font-heading); letter-spacing: 0.1em; text-transform: uppercase }
.swap::before, .swap::after { content: ""; flex: 1; border-top: 2px dashed var(--border) }

.duel > h2 { margin-top: 1rem }
.log { display: grid; gap: 0.5rem; margin: 0; padding: 0; list-style: none; font-size: 0.9rem }
.log li { display: grid; grid-template-columns: 4.8rem minmax(0, 1fr); margin: 0; overflow-wrap: anywhere }
.log time, .log q { color: var(--muted-foreground) }
.log .day { grid-column: 1 / -1; margin-block: 0.25rem; font-weight: 600 }
.log p { margin: 0 }
