.history { display: grid; gap: .75rem }
ol { display: grid; gap: .5rem; margin: 0; padding: 0; list-style: none }
li { position: relative; display: grid; gap: .15rem; margin: 0; padding: .6rem .85rem; border-left: 3px solid var(--tone); border-radius: 0 var(--radius) var(--radius) 0; font-size: .9rem; overflow-wrap: anywhere }
li > * { margin: 0 }
li:hover { background: var(--secondary) }
li.charted { background: color-mix(in srgb, var(--tone) 9%, transparent) }
button { position: static; width: auto; color: var(--tone); font-weight: 600 }
button::after { content: ""; position: absolute; inset: 0 }
.badge { text-transform: capitalize }
