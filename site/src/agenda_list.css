.agenda { margin-bottom: 1rem }
.urgent { border-color: var(--yellow); background: var(--yellow); color: var(--ink) }
.urgent .muted { color: inherit }
.urgent .cue { font-weight: 600 }
.urgent :global(.truck b) { outline: 1.5px solid var(--ink) }
.way { font: 700 1.25rem / 1.2 var(--font-heading) }
.agenda .badge { justify-self: start }
.urgent .badge { background: var(--ink); color: white }
