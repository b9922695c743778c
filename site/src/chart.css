.chart { display: grid; grid-template-columns: minmax(0, 1fr); --gutter: 3.9rem }

.legend { display: flex; flex-wrap: wrap; gap: .25rem 1.25rem; margin: 0 0 .9rem; padding: 0; list-style: none; font-size: .85rem }
.legend li { display: flex; align-items: center; gap: .45rem; overflow-wrap: anywhere }
.legend li::before { content: ""; flex: none; width: 1.3rem; border-top: 3px solid var(--tone) }
.legend .faint { color: var(--muted-foreground) }
.legend .faint::before { border-top: 2px dashed var(--tone) }
.legend .counted::before { width: .55rem; height: .55rem; border: 2px solid var(--foreground); rotate: 45deg }

.plot { position: relative; height: clamp(14rem, 38vh, 21rem); margin: .5rem .6rem 0 var(--gutter); cursor: ew-resize; touch-action: pan-y; user-select: none }
.plot:has(.band) { margin-top: 2.7rem }
svg { position: absolute; inset: 0; width: 100%; height: 100%; overflow: visible; pointer-events: none }
polyline { fill: none; stroke: var(--tone); stroke-width: 3; stroke-linejoin: round; stroke-linecap: round; vector-effect: non-scaling-stroke }
/* A line that lies under another, as in an even split, is wide enough to show on both sides. */
polyline.covered { stroke-width: 8 }
polyline.faint { stroke-width: 1.5; stroke-dasharray: 5 5 }

.gridline { position: absolute; inset-inline: 0; border-top: 1px solid color-mix(in srgb, var(--foreground) 9%, transparent); pointer-events: none }
.gridline.zero { border-color: var(--muted-foreground) }
.gridline span { position: absolute; right: calc(100% + .5rem); translate: 0 -55%; white-space: nowrap }
.gridline span, .audience-axis { color: var(--muted-foreground); font-size: .75rem; font-variant-numeric: tabular-nums }

/* A band drops its words, and then its numbers, as it gets narrow. The list below the chart has them all. */
.band { position: absolute; top: -2.7rem; bottom: 0; container-type: inline-size; border-top: 3px solid var(--tone); background: color-mix(in srgb, var(--tone) 10%, transparent) }
.band > span { display: grid; padding: .25rem .2rem; line-height: 1.25; text-align: center; color: var(--tone); font-size: .78rem; white-space: nowrap }
.band > span > span { overflow: hidden; text-overflow: ellipsis }
.band.tone-0 { background: none }
@container (width < 4.6rem) { .band > span > span { display: none } }
@container (width < 2.8rem) { .band > span { display: none } }

.mark { position: absolute; inset-block: 0 }
.mark i { position: absolute; width: .6rem; height: .6rem; translate: -50% -50%; rotate: 45deg; border: 2px solid var(--tone); background: var(--card) }

.marker { position: absolute; inset-block: 0; border-left: 1px solid var(--foreground); pointer-events: none }
.marker i { position: absolute; width: .85rem; height: .85rem; translate: calc(-50% - .5px) -50%; border: 2px solid var(--card); border-radius: 50%; background: var(--tone) }

.audience-axis { margin: .4rem .6rem 0 var(--gutter) }
.ticks { position: relative; height: 1.2rem }
.ticks span { position: absolute; translate: -50% }
.audience-axis input { display: block; width: calc(100% + 1rem); max-width: none; margin: 0 -.5rem }
.audience-axis p { display: flex; max-width: none; justify-content: space-between }
.past-shows { max-width: none; margin: .3rem .6rem 0 var(--gutter); color: var(--muted-foreground); font-size: .82rem; text-align: center }
.chart { print-color-adjust: exact }
