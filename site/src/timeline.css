.timeline { margin-top: auto; padding: .8rem .8rem .6rem; border-radius: 16px; background: #ffffff0b }
h2 { display: flex; justify-content: space-between; margin: 0 0 .5rem; font: .85rem var(--font-sans); color: #c3b5d9 }
svg { display: block; width: 100% }
text { font-size: 11px; text-anchor: end; fill: #c3b5d9 }
.rule { stroke: #ffffff1c }

.pip { fill: transparent; stroke: var(--team); stroke-width: 1.5; opacity: .5; transition: .3s }
.played { fill: var(--team); opacity: 1 }

/* Blue's line is the wider, so that it still shows where Orange's lies on top of it. */
.line { fill: var(--team); stroke: var(--team); stroke-width: 2.5; stroke-linecap: round; stroke-linejoin: round }
.line.blue { stroke-width: 5 }
polyline { fill: none }

label { display: flex; align-items: center; gap: .75rem; margin-bottom: .5rem; font-size: .85rem; white-space: nowrap }
input { flex: 1 }
