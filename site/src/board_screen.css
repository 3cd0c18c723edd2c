:global(:root:has(.board)) { font-size: 14px }
.board { display: grid; grid-template-columns: minmax(0, 1fr); align-items: center; gap: 2rem; min-height: 100dvh; padding: 1rem 2rem; background: #0c0a09; color: var(--foreground) }
@media (min-width: 64rem) {
  /* Everything is sized by the window, so that it can be read from across a warehouse. There's no
     least size, since four rounds have to fit however few pixels a projector has. */
  :global(:root:has(.board)) { font-size: min(0.95vw, 1.7vh) }
  .board { grid-template-columns: minmax(0, 7fr) minmax(0, 12fr) }

  /* The bracket stays in the window, even if long names make the score beside it taller. */
  .board :global(.frame) { align-self: start; display: grid; align-content: center; height: calc(100dvh - 2rem) }

  /* A small bracket grows until it has the width or the height, and its rows share what's left. */
  .board :global(.bracket) {
    --height: calc(100dvh - 3rem);
    --unit: max(1rem, min(100cqw / (17 * var(--rounds)), var(--height) / (7 * var(--rows) + 2)));
    --spare: calc((var(--height) - 2 * var(--unit)) / var(--rows) - 6 * var(--unit) - 3px);
    --padding: clamp(0px, var(--spare) / 8, var(--unit));
  }
  .board :global(.pairing) { margin-block: clamp(0.45rem, var(--spare) / 2 - 2 * var(--padding), 2 * var(--unit)) }
  .board :global(.line) { padding-block: calc(0.39em + var(--padding)) }
}

.now { display: grid; grid-template-columns: minmax(0, 1fr); gap: 1rem; font-size: 1.2rem; overflow-wrap: anywhere }
.now > * { margin: 0 }
.now h1 { font-size: 3.5rem; text-transform: uppercase }
.now h1 a { color: var(--yellow); text-decoration: none }
.now > h2 { font-size: 2rem }
.up-next { font-size: 1.4rem }
.elsewhere { overflow: hidden; color: #fb923c; font-weight: 600; text-overflow: ellipsis; white-space: nowrap }

/* With a long target there's only room for a notice's heading. */
.now :global(:is(.changed, .protested)) { padding-block: 0.4em }
.now :global(:is(.changed, .protested) p) { display: none }
