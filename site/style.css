@import "stet/look";

/* The plum of a stage curtain. The build works out the page's other colors from it. */
@palette { color: #7d2150; gray: warm }

:root {
  --font-heading: "Iowan Old Style", "Palatino Linotype", Palatino, Georgia, "Liberation Serif", serif;
  --curtain: #38102a;
  --footlight: #f3c96b;
}

/* The frame */
h1 { font-size: 2.1rem; line-height: 1.15; overflow-wrap: anywhere }
h2 { font-size: 1.35rem }
.shell > header { border-top: 5px solid var(--primary) }
.brand { font-family: var(--font-heading); font-size: 1.15rem }
.brand svg { color: var(--primary-text) }
.me { display: flex; align-items: center; gap: .5rem; color: inherit; text-decoration: none }
.me .wide-only { max-width: 14rem; overflow: hidden; text-overflow: ellipsis; white-space: nowrap }
.form-column { max-width: 36rem }

/* A run is drawn as a ticket, with its figures on the stub. */
.run-cards { display: grid; grid-template-columns: repeat(auto-fill, minmax(min(19rem, 100%), 1fr)); gap: 1rem; margin: 0; padding: 0; list-style: none }
.run-card { position: relative; display: grid; grid-template-rows: 1fr auto; border: 1px solid var(--border); border-radius: var(--radius); background: var(--card); overflow: hidden }
.run-card > div { display: grid; align-content: start; gap: .4rem; padding: 1.1rem 1.25rem; background: var(--selected) }
.run-card.closed > div { background: var(--muted) }
.run-card h3 { font-family: var(--font-heading); font-size: 1.4rem; line-height: 1.2; overflow-wrap: anywhere }
.run-card .facts { justify-content: space-between; gap: .5rem 1rem; padding: .8rem 1.25rem; border-top: 2px dashed var(--border) }
.run-card h3 a { color: inherit; text-decoration: none }
.run-card h3 a::after { content: ""; position: absolute; inset: 0 }
.run-card:hover { border-color: var(--primary-text) }
.run-heading { display: flex; flex-wrap: wrap; align-items: end; justify-content: space-between; gap: 1rem 2rem }
.run-heading > div { display: grid; gap: .3rem }
.prose { max-width: 46rem; white-space: pre-line; overflow-wrap: anywhere }
.field-row { display: grid; grid-template-columns: repeat(auto-fit, minmax(9rem, 1fr)); align-items: start; gap: 1rem }
.dates { color: var(--primary-text); font-size: .8rem; font-weight: 600; letter-spacing: .06em; text-transform: uppercase }
.closed .dates { color: var(--muted-foreground) }
.facts { display: flex; flex-wrap: wrap; gap: .5rem 2rem; margin: 0 }
.facts > div { display: block }
.facts dt { color: var(--muted-foreground); font-size: .8rem; font-weight: 400 }
.facts dd { margin: 0; font-size: 1.05rem; font-weight: 600; font-variant-numeric: tabular-nums }

/* Signing in */
.sign-in { width: 100%; max-width: 24rem; margin-inline: auto }
.signed-out { visibility: hidden }
.sign-in-again { width: 26rem; border: 0; background: none; box-shadow: none }
.sign-in-again[open] { display: grid; gap: 1rem }
.sign-in-again > .row { order: -1 }
.sign-in-again::backdrop { background: var(--background) }
fieldset[name=code] { display: contents }
