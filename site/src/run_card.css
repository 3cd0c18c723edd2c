.run { display: grid; align-content: start; gap: 0.6rem; min-width: 0; scroll-margin-block: 5rem }
.run :global(.row > button:not(.small)) { min-height: 2.75rem }
.run :global(.primary) { padding-inline: 1.25rem; font-weight: 600 }
.run.to-come:not(.next) { border-style: dashed; background: none; box-shadow: none }
.run.next { outline: 2px solid var(--yellow); outline-offset: -1px }
.run h3 { overflow-wrap: anywhere }
.run h3 small { display: block; color: var(--muted-foreground); font-size: 0.75rem; letter-spacing: 0.08em; text-transform: uppercase }
.score { display: flex; flex-wrap: wrap; align-items: center; gap: 0 0.7em; font: 700 1.9rem / 1.1 var(--font-heading); font-variant-numeric: tabular-nums }
.score small { color: var(--muted-foreground); font: 0.8rem var(--font-sans) }
.run q { overflow-wrap: anywhere; font-style: italic }
.protest { display: grid; margin: 0; padding-inline-start: 0.6rem; border-inline-start: 3px solid var(--cone); overflow-wrap: anywhere }

.hold-up { flex: 1; align-self: stretch; display: grid; align-content: center; max-width: none; margin: 0; padding-inline: 0.5rem; border-radius: var(--radius); background: var(--cone); color: white; line-height: 1.1; text-align: center }
.hold-up b { font: 700 1.4em / 1.1 var(--font-heading) }
.hold-up span { font-size: 0.8rem }

/* News of a protest mustn't move the buttons under a marshal's thumb, so its room is kept for it. */
.entering { position: relative; gap: 0.35rem 1rem }
.entering > :global(*) { margin-block: 0 }
.entering .state { min-height: 4.1rem }

/* Undo shares that room. There it's in view, and a second tap can't stop the clock that it has brought back. */
.entering :global(.undo) { position: absolute; grid-area: 2 / 1 / 3 / 2; inset: 0 0 0 auto; width: 7rem; height: 3.25rem; margin-block: auto; line-height: 1.15; white-space: normal }
.entering:has(:global(.undo)) .state { padding-inline-end: 7.5rem }
.entering:has(:global(.undo)) .hold-up span { display: none }

@media (height < 32rem) and (width >= 36rem) {
  .entering { grid-template-columns: repeat(2, minmax(0, 1fr)) }
  .entering > :global(form) { grid-column: 1 / -1 }
  .entering .state { min-height: 3.6rem }
  .entering :global(.undo) { grid-area: 1 / 2 / 2 / 3 }
}
