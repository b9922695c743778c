@import "stet/look";

/* The plum of a stage curtain. The build works out the page's other colors from it. */
@palette { color: #7d2150; gray: warm }

:root {
  --font-heading: "Iowan Old Style", "Palatino Linotype", Palatino, Georgia, "Liberation Serif", serif;
  --curtain: #38102a;
  --footlight: #f3c96b;
}

/* The frame */
h1 { font-size: 2.1rem; line-height: 1.15; overflow-wrap: anywhere }
h2 { font-family: var(--font-heading); font-size: 1.4rem }
.shell > header { border-top: 5px solid var(--primary) }
.brand { font-family: var(--font-heading); font-size: 1.15rem }
.brand svg { background: var(--curtain); color: var(--footlight) }
.badge.primary { background: var(--primary); color: var(--primary-foreground) }
.me { display: flex; align-items: center; gap: .5rem; color: inherit; text-decoration: none }
.me .wide-only { max-width: 14rem; overflow: hidden; text-overflow: ellipsis; white-space: nowrap }
.form-column { max-width: 36rem }

/* A name, a title or an address may be one long word. In a table it gives way to the figures, which never break. */
.name, .run-heading > div, dialog :is(h2, p) { overflow-wrap: anywhere }
td .name { display: block; max-width: 16rem; overflow: clip }
/* Here the rows are at their narrowest, before they become cards. */
@media (48rem <= width < 64rem) {
  td.wrap { min-width: 5rem }
  td .name { max-width: 13vw }
  td .badge { height: auto; white-space: normal }
  .shows :is(th, th button, td:first-child) { height: auto; white-space: normal }
}

.waiting li { position: relative; align-items: center; flex-wrap: nowrap }
.waiting a { color: inherit; font-weight: 600; text-decoration: none; overflow-wrap: anywhere }
.waiting a::after { content: ""; position: absolute; inset: 0 }
.waiting li:hover a { color: var(--primary-text) }

/* A run is drawn as a ticket, with its figures on the stub. */
.run-cards { display: grid; grid-template-columns: repeat(auto-fill, minmax(min(19rem, 100%), 1fr)); gap: 1rem; margin: 0; padding: 0; list-style: none }
.run-card { position: relative; display: grid; grid-template-rows: 1fr auto; border: 1px solid var(--border); border-radius: var(--radius); background: var(--card); overflow: hidden }
.run-card > div { display: grid; align-content: start; gap: .4rem; padding: 1.1rem 1.25rem; background: var(--muted) }
.run-card > div > *, .run-heading > div > * { margin: 0 }
.run-card:not(.closed) > div { background: radial-gradient(ellipse at 15% 0, #ffd98a2b, transparent 70%), var(--curtain); color: #fbeff4 }
.run-card:not(.closed) :is(h3, small) { color: inherit }
.run-card:not(.closed) .dates { color: var(--footlight) }
.run-card:not(.closed) .badge { background: #ffffff24; color: inherit }
.run-card:not(.closed) .badge.primary { background: var(--footlight); color: var(--curtain) }
.run-card > div > .standing { margin-top: .35rem; overflow-wrap: anywhere }
.run-card h3 { font-family: var(--font-heading); font-size: 1.4rem; line-height: 1.2; overflow-wrap: anywhere }
.run-card .facts { justify-content: space-between; gap: .5rem 1rem; padding: .8rem 1.25rem; border-top: 2px dashed var(--border) }
.run-card h3 a { color: inherit; text-decoration: none }
.run-card h3 a::after { content: ""; position: absolute; inset: 0 }
.run-card:hover { border-color: var(--primary-text) }
.run-heading { display: flex; flex-wrap: wrap; align-items: end; justify-content: space-between; gap: 1rem 2rem }
.run-heading > div { display: grid; gap: .3rem }
.prose { max-width: 46rem; white-space: pre-line; overflow-wrap: anywhere }
.field-row { display: grid; grid-template-columns: repeat(auto-fit, minmax(9rem, 1fr)); align-items: start; gap: 1rem }
.dates { color: var(--primary-text); font-size: .8rem; font-weight: 600; letter-spacing: .06em; text-transform: uppercase }
.closed .dates { color: var(--muted-foreground) }
.facts { display: flex; flex-wrap: wrap; gap: .5rem 2rem; margin: 0 }
.facts > div { display: block }
.facts dt { color: var(--muted-foreground); font-size: .8rem; font-weight: 400 }
.facts dd { margin: 0; font-size: 1.05rem; font-weight: 600; font-variant-numeric: tabular-nums }

@media print {
  .bargain button:not(.plain), .back svg { display: none }
}

/* Tone 1 is the house, 2 is the company, and 0 is neither. The rest tell companies apart. */
.tone-0 { --tone: var(--muted-foreground) }
.tone-1 { --tone: light-dark(#a85400, #f2ad55) }
.tone-2 { --tone: light-dark(#087580, #54c8d1) }
.tone-3 { --tone: light-dark(#7443c0, #b79af0) }
.tone-4 { --tone: light-dark(#bb2d68, #f28ab3) }
.tone-5 { --tone: light-dark(#47761a, #9ccc65) }
.tone-6 { --tone: light-dark(#2160c4, #82b1ff) }
.tone-7 { --tone: light-dark(#7a6200, #dcc65a) }
.swatch::before { content: ""; display: inline-block; width: .65rem; height: .65rem; margin-right: .5rem; border-radius: 50%; background: var(--tone) }

/* A negotiation has its chart on the left, or below the offer on a narrow screen. */
.bargain { display: grid; grid-template-columns: minmax(0, 1fr); align-items: start; gap: 1.25rem; margin-top: 1.5rem }
@media (width >= 60rem) {
  .bargain { grid-template-columns: minmax(0, 1fr) 23rem; grid-template-rows: auto 1fr }
  .earnings-panel { grid-area: 1 / 1 / span 2 }
}
.offer-panel { border-top: 4px solid var(--primary); outline: none }
.offer-panel.agreed { border-top-color: var(--success-mark) }
.offer-panel h3 { padding-top: 1rem; border-top: 1px solid var(--border) }
.situation { overflow-wrap: anywhere }
.terms { justify-content: space-between; gap: .5rem 1rem }
.terms dd { font-size: 1.45rem }
blockquote.prose { margin: 0; padding-left: .75rem; border-left: 3px solid var(--border); color: var(--muted-foreground); font-style: italic }
.shapes { display: flex; flex-wrap: wrap; gap: .4rem }
.term-fields { display: grid; grid-template-columns: repeat(3, minmax(0, 1fr)); align-items: start; gap: .5rem }
.typed-amounts { justify-content: space-between; gap: .25rem .5rem; padding: .5rem .75rem; border-radius: var(--radius); background: var(--muted) }
.typed-amounts dt { color: var(--tone, var(--muted-foreground)) }
.term-fields input { min-width: 0 }
.hint { margin: 0; font-size: .82rem }
.back { display: flex; align-items: center; gap: .35rem; text-decoration: none }

/* A booked run's settlement comes before its deal. */
.settlement { display: grid; grid-template-columns: minmax(0, 1fr); gap: 1.75rem; margin-block: 1.5rem 2.5rem }
.settlement-summary { border-top: 4px solid var(--primary); --gap: .85rem }
.debt { font-size: 1.15rem; font-weight: 600; overflow-wrap: anywhere }
/* A show's or a payment's number is its name, and isn't lined up as a figure. */
.settlement :is(th, td):first-child { text-align: start }
.settlement th:first-child button { flex-direction: row }
.shows td .muted { margin-left: .25rem; font-size: .85em; font-weight: 400 }
/* In a card each cell takes a line, which a dash isn't worth. */
@media screen and (width <= 48rem) { .shows td:has(.no-figure) { display: none } }
.void { color: var(--muted-foreground); text-decoration: line-through }
.payment-form { display: flex; flex-flow: row wrap; align-items: start; gap: .75rem; max-width: none }
.payment-form > div { flex: 1 1 12rem; max-width: 20rem }
.payment-form > button { margin-top: 1.65rem }
.payment-form .form-error { flex-basis: 100% }

/* What's under a chart, and a settlement's totals */
.readout { container-type: inline-size }
.readout h3 { margin-bottom: .5rem; font-family: inherit; font-size: .95rem }
.readout dl { display: grid; grid-template-columns: repeat(3, minmax(0, 1fr)); gap: 1.5rem; margin: 0 }
.readout dl > div { position: relative; display: block; padding: .65rem .85rem; border-radius: var(--radius); background: color-mix(in srgb, var(--tone) 8%, transparent) }
.readout dl > div + div::before { content: "+" / ""; position: absolute; top: 50%; left: -.75rem; translate: -50% -50%; color: var(--muted-foreground); font-size: 1.15rem }
.readout dl > div:last-child::before { content: "=" / "" }
.readout dt { color: var(--tone); font-size: .85rem; font-weight: 600 }
.readout dd { margin: 0; font-size: .8rem; font-variant-numeric: tabular-nums }
.readout .amount { font-size: 1.6rem; font-weight: 650; line-height: 1.25 }
.readout .total { color: var(--muted-foreground) }
@container (width < 32rem) {
  .readout dl { grid-template-columns: minmax(0, 1fr); gap: 1.1rem }
  .readout dl > div { display: grid; grid-template-columns: 1fr auto; align-items: baseline; gap: 0 .5rem }
  .readout dl > div + div::before { top: -.6rem; left: 50% }
  .readout .amount { font-size: 1.3rem; text-align: end }
  .readout .total { grid-column: 2; text-align: end }
}
@container (width >= 32rem) {
  .totals .amount { font-size: min(1.6rem, 2.8cqi) }
}
.findings { display: grid; gap: .35rem; margin: 0; padding: 0; list-style: none; font-size: .9rem }
.findings li { padding-left: .7rem; border-left: 3px solid var(--tone, var(--border)); overflow-wrap: anywhere }
.findings b { font-weight: 600 }

/* Signing in */
.curtain { padding: clamp(2rem, 6vw, 4rem) 1rem; background: radial-gradient(ellipse at 25% 0, #ffd98a30, transparent 60%), repeating-linear-gradient(90deg, #0000 0, #0003 2rem, #ffffff08 3.2rem, #0000 4.5rem), var(--curtain); border-bottom: 4px solid var(--footlight) }
.curtain > div { display: grid; grid-template-columns: repeat(auto-fit, minmax(min(20rem, 100%), 1fr)); align-items: center; gap: 2rem 3rem; max-width: 60rem; margin-inline: auto }
.pitch { display: grid; gap: 1rem; color: #fbeff4; font-size: 1.1rem }
.pitch > * { margin: 0 }
.pitch h1 { color: inherit; font-size: clamp(2.5rem, 6vw, 4rem); line-height: 1.02 }
.pitch em, .pitch svg { color: var(--footlight) }
.pitch svg { width: 2.75rem; height: 2.75rem }
.example { max-width: 52rem; margin: 2.5rem auto; padding-inline: 1rem }
.sign-in { width: 100%; max-width: 24rem; margin-inline: auto }
.signed-out { visibility: hidden }
.sign-in-again { width: 26rem; border: 0; background: none; box-shadow: none }
.sign-in-again[open] { display: grid; gap: 1rem }
.sign-in-again > .row { order: -1 }
.sign-in-again::backdrop { background: var(--background) }
fieldset[name=code] { display: contents }
