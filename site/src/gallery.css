.gallery { display: flex; flex-direction: column; gap: .4rem; min-height: 0 }
header { display: flex; flex-wrap: wrap; align-items: baseline; justify-content: space-between; gap: 0 1rem }
h3 { margin: 0; font: 500 .875rem/1.5 var(--font-sans) }
header p { margin: 0 }
header small { margin-right: .3rem; color: #c3b5d9 }
header strong { color: var(--gold) }

.knots { display: grid; grid-template-columns: repeat(auto-fill, minmax(4.7rem, 1fr)); grid-auto-rows: max-content; gap: .3rem; overflow-y: auto }

.knot { position: relative; display: block; padding: .2rem; border: 2px solid transparent; border-radius: 12px; text-align: center }
.knot:has(:checked) { border-color: var(--gold); background: #ffffff1c }
.knot:has(:focus-visible) { outline: 2px solid white; outline-offset: -2px }

/* The radio button covers its picture unseen, and so takes the pointer as well as the keys. */
input { position: absolute; inset: 0; width: 100%; height: 100%; margin: 0; opacity: 0; cursor: pointer }
b { display: block; font-size: .8rem; line-height: 1.4 }
.result { display: block; margin: 0; padding: 0; font-size: .72rem; line-height: 1.2; color: #cfc2e3; white-space: nowrap }
.won { font-weight: 700; color: var(--gold) }
.star { position: absolute; inset: -2px -2px auto auto; width: 1.4rem; border-radius: 50%; font-size: 1rem; line-height: 1.4rem; color: var(--ink); background: var(--gold); pointer-events: none }

svg { display: block; width: 100%; border-radius: 8px; background: #fffaf0 }
path { stroke: var(--team); stroke-width: .36; stroke-linecap: round }
.heads { stroke: var(--ink); stroke-width: .62 }

@media (hover: hover) {
  .knot:hover { background: #ffffff1c }
}
