.frame { container-type: inline-size }

/* The rounds share the width that there is, and scroll sideways if that's too little. All of it is
   sized by --unit, which the big screen raises. */
.bracket {
  --unit: 1rem;
  --least-box: calc(12.75 * var(--unit));
  --link: calc(0.85 * var(--unit));
  --box: clamp(var(--least-box), (100cqw - 4px + 2 * var(--link)) / var(--rounds) - 2 * var(--link), 19 * var(--unit));
  --wire: 2px solid var(--input);
  display: grid; justify-content: start; gap: 0.25rem; overflow-x: auto; padding: 2px 2px 0.5rem;
}
@media (max-width: 40rem) {
  .bracket { --least-box: 16rem }
}

.rounds { display: flex; gap: calc(2 * var(--link)) }
.rounds h3 { flex: none; margin: 0; width: var(--box); color: var(--muted-foreground); font-size: calc(0.95 * var(--unit)); letter-spacing: 0.06em; text-transform: uppercase }

.branch { display: flex; align-items: center; justify-content: end }
.feeders, .feeder { position: relative; padding-inline-end: var(--link) }

/* Each feeder draws its half of the fork, and the two share the stem. */
.feeders::after, .feeder::after { content: ""; position: absolute; inset-inline-end: 0; width: var(--link) }
.feeders::after, .feeder:only-child::after { top: calc(50% - 1px); border-top: var(--wire) }
.feeder:not(:only-child)::after { border-inline-end: var(--wire) }
.feeder:first-child:not(:only-child)::after { top: 50%; bottom: 0; border-top: var(--wire); border-start-end-radius: 6px }
.feeder:last-child:not(:only-child)::after { top: 0; bottom: 50%; border-bottom: var(--wire); border-end-end-radius: 6px }

.pairing { position: relative; flex: none; width: var(--box); margin-block: 0.45rem; overflow: hidden; border: 1px solid var(--border); border-radius: var(--radius); background: var(--card); font-size: calc(0.9 * var(--unit)) }
.pairing:has(a:hover), .pairing:has(a:focus-visible) { outline: 2px solid var(--yellow) }
.pairing[data-stage=waiting] { border-style: dashed }

.caption { display: flex; align-items: center; gap: 0.53em; padding: 0.27em 0.8em; background: var(--muted); color: var(--muted-foreground); font-size: 0.833em; white-space: nowrap }
.caption a { color: inherit; font-weight: 600; text-decoration: none }
.caption a::after { content: ""; position: absolute; inset: 0; z-index: 1 }
.stage { margin-inline-start: auto; font-weight: 600 }
[data-stage=under_way] .caption { background: var(--yellow); color: var(--ink) }
:is([data-stage=in_review], [data-stage=under_protest], [data-stage=dead_heat]) .caption { background: var(--cone); color: white }

/* A pip for each run: full once it's settled, and half full while it's in doubt. */
.pips { display: flex; gap: 2px }
[data-stage=under_protest] .pips { display: none }
.pips i { width: 0.67em; height: 0.67em; border: 1px solid; border-radius: 50% }
.pip-entered, .pip-disputed { background: linear-gradient(90deg, currentColor 50%, transparent 50%) }
.pip-accepted, .pip-reviewed { background: currentColor }

.line { display: flex; align-items: center; gap: 0.56em; padding: 0.39em 0.67em; font-variant-numeric: tabular-nums }
.line + .line { border-top: 1px solid var(--border) }
.line.me { box-shadow: inset 3px 0 var(--yellow) }
.line.winner { font-weight: 700 }
[data-stage=decided] .line:not(.winner) { color: var(--muted-foreground) }
.seed { flex: none; min-width: 1.2em; color: var(--muted-foreground); font-size: 0.833em; font-weight: 400 }
.name { flex: 1; min-width: 0; overflow: hidden; text-overflow: ellipsis; white-space: nowrap }
.time { font-size: 0.889em; font-weight: 400 }
