@import "stet/look";

/* The colors are a warehouse floor's: safety yellow, concrete and black. */
@palette { color: #f7b500; gray: warm }

:root {
  --radius: 0.5rem;
  --font-size: 0.95rem;
  --font-heading: "Barlow Condensed", "Roboto Condensed", "Avenir Next Condensed", "Arial Narrow",
    "Liberation Sans Narrow", sans-serif-condensed, sans-serif;
  --yellow: #f7b500;
  --cone: #c2410c;
  --ink: #1c1917;
  --hazard: repeating-linear-gradient(-45deg, var(--yellow) 0 12px, var(--ink) 12px 24px);
}

h1, h2, h3, .brand { font-family: var(--font-heading); font-weight: 700 }
h1 { font-size: 2.25rem; line-height: 1.1; overflow-wrap: anywhere }
h2 { font-size: 1.4rem }
h3 { font-size: 1.2rem }

.shell::before { content: ""; position: absolute; inset: 0 0 auto; z-index: 50; height: 5px; background: var(--hazard) }
.shell > header { padding-top: 5px }
.brand { font-size: 1.3rem; text-transform: uppercase; letter-spacing: 0.02em; white-space: nowrap }
.who { line-height: 1.15 }
.who small { display: block; color: var(--muted-foreground) }

.fixed-name h2 { overflow-wrap: anywhere }
.top { align-items: start }
.with-aside { display: grid; grid-template-columns: minmax(0, 1fr); gap: 2rem; align-items: start }
@media (min-width: 60rem) {
  .with-aside { grid-template-columns: minmax(0, 1fr) 21rem }
  .with-aside.aside-first { grid-template-columns: 23rem minmax(0, 1fr) }
}

/* Cards that are each one link, which is in the title and covers the whole card. */
.tiles { display: grid; grid-template-columns: repeat(auto-fill, minmax(min(19rem, 100%), 1fr)); gap: 1rem; margin: 0; padding: 0; list-style: none }
.tiles > li { position: relative; display: grid; align-content: start; gap: 0.35rem; margin: 0; overflow-wrap: anywhere }
.tiles > li > :is(h3, p) { margin: 0 }
.tiles > li:hover { outline: 2px solid var(--yellow) }
.tiles h3 { font-size: 1.4rem }
.tiles h3 a { color: inherit; text-decoration: none }
.tiles h3 a::after { content: ""; position: absolute; inset: 0 }

.setup { max-width: 44rem }
.facts { display: flex; flex-wrap: wrap; align-items: center; gap: 0.4rem 1.1rem }

.truck { display: inline-flex; align-items: center; gap: 0.4em }
.truck b { flex: none; width: 1.5em; border-radius: 0.25em; font-size: 0.85em; line-height: 1.5em; text-align: center }
.truck-a b { background: var(--yellow); color: var(--ink) }
.truck-b b { background: #1d5fbf; color: white }

.touches { display: inline-flex; align-items: center; gap: 0.15em; font-variant-numeric: tabular-nums }
.touches svg { width: 0.95em; height: 0.95em; color: #ea580c }
.touches.clean svg { color: light-dark(#15803d, #4ade80) }

.badge.withdrawn { flex: none; padding: 0.1em 0.5em; background: #57534e; color: white; font: 600 max(0.7rem, 0.6em) / 1.3 var(--font-sans); vertical-align: middle }

.champion { display: flex; max-width: none; align-items: center; gap: 1.25rem; padding: 1.1rem 1.5rem; border-radius: var(--radius); background: var(--yellow); color: var(--ink); font-weight: 600; letter-spacing: 0.08em; text-transform: uppercase }
.champion svg { flex: none; width: 3rem; height: 3rem }
.champion strong { display: block; font: 700 2.2rem / 1 var(--font-heading); letter-spacing: 0; overflow-wrap: anywhere; text-transform: none }

/* What a visitor sees. */
.gate { display: grid; min-height: 100dvh; align-content: start }
.gate > .stack { width: min(24rem, 100% - 2rem); margin: auto; padding-block: 2rem }
.poster { position: relative; display: grid; align-content: center; gap: 1rem; padding: 2rem 8% 3rem; background: var(--ink); color: #e7e5e4 }
.poster::after { content: ""; position: absolute; inset: auto 0 0; height: 1rem; background: var(--hazard) }
.poster svg { width: clamp(3rem, 9vw, 8rem); height: auto; color: var(--yellow) }
.poster p { max-width: 28rem; margin: 0; font-size: 1.1rem }
.poster .poster-title { font: 700 clamp(2.2rem, 6vw, 4.5rem) / 0.95 var(--font-heading); text-transform: uppercase; color: white }
@media (min-width: 50rem) {
  .gate { grid-template-columns: 1fr 1fr; align-content: stretch }
}

.sign-in { width: 100%; max-width: 24rem; margin-inline: auto }
.signed-out { visibility: hidden }
.sign-in-again { width: 26rem; border: 0; background: none; box-shadow: none }
.sign-in-again[open] { display: grid; gap: 1rem }
.sign-in-again > .row { order: -1 }
.sign-in-again::backdrop { background: var(--background) }
fieldset[name=code] { display: contents }
