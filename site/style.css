@import "stet/look";

@palette { color: #8a5cd6; buttons: ink }

:root {
  --blue: #4199f0;
  --orange: #ff8438;
  --ink: #2b1b3d;
  --gold: #ffd35c;
  --gutter: clamp(.75rem, 10dvh - 3.25rem, 1.75rem);
  --radius: 12px;
  --font-sans: ui-rounded, "Nunito", "Avenir Next", "Segoe UI", "Liberation Sans", sans-serif;
  --font-heading: "Iowan Old Style", Georgia, "DejaVu Serif", serif;
}

.blue { --team: var(--blue) }
.orange { --team: var(--orange) }
.level { --team: var(--gold) }

body { min-height: 100dvh; background: radial-gradient(circle at 35% 30%, #3d2760, #1b1129 75%) #1b1129 }

/* The floor is as large as the window allows, and everything else goes in a column beside it.
   It stays in the window while that column scrolls. */
main {
  display: grid;
  grid-template: "floor header" auto "floor scores" auto "floor panel" 1fr / minmax(0, calc(100dvh - 3.5rem)) 24rem;
  gap: var(--gutter) 2.25rem;
  justify-content: center;
  padding: 1.5rem;
  background: none;
}

main > header { grid-area: header; display: flex; flex-wrap: wrap; align-items: start; gap: .4rem }
.floor { grid-area: floor; position: sticky; top: 1.5rem; align-self: start }
.panel { grid-area: panel; position: relative; display: flex; flex-direction: column; gap: var(--gutter); container-type: inline-size }
.prompts { display: flex; flex-direction: column; gap: var(--gutter) }

/* The slider is below, so while it shows, the words have room for their longest and never move it.
   Nor may the browser scroll to follow the buttons, which a match's ending pushes down. */
.prompts.has-stopped { height: calc(12.1rem + var(--gutter)); overflow-anchor: none }

@container (max-width: 22.8rem) {
  .prompts.has-stopped { height: calc(13.5rem + var(--gutter)) }
}

dialog { background: #281a3e }
dialog::backdrop { background: #120a1dbb }
dialog h2 { font-size: 1.4rem }

/* "Give it up" goes on the left, since "Join hands" was on the right and may be tapped again. */
.confirm-buttons { flex-direction: row-reverse; justify-content: space-between }

button.primary { color: var(--ink); background: var(--gold); font-weight: 700 }

h1 { margin: 0 auto 0 0; font: 700 2.4rem/1 var(--font-heading); color: #fff6e6 }
h1 span { display: block; font-size: .56em; line-height: 1.5; font-style: italic; color: var(--gold) }

@media (min-width: 100rem) {
  :root { font-size: max(100%, 2dvh) }
}

@media (max-width: 56rem), (max-height: 26rem) {
  main { grid-template-columns: minmax(0, calc(100dvh - 1.5rem)) minmax(19rem, 1fr); column-gap: .75rem; max-width: 56rem; margin-inline: auto; padding: .75rem }
  .floor { top: .75rem }
  h1 { font-size: 1.6rem }
}

/* With no room beside it, the floor goes under the score, and leaves 8rem of the window for that,
   or more for a match's totals. */
@media (max-width: 34rem), (orientation: portrait) {
  :root { --gutter: .75rem; --floor-size: min(100vw - 1.2rem, 40rem, 100dvh - 8rem) }
  :root:has(.in-match) { --floor-size: min(100vw - 1.2rem, 40rem, 100dvh - 10.5rem) }
  .floor { position: relative; top: 0; align-self: stretch }
  .floor > * { max-width: var(--floor-size); margin-inline: auto }
  .panel { margin-top: .4rem }
  main { display: flex; flex-direction: column; gap: .75rem; max-width: 41.2rem; margin-inline: auto; padding: .75rem .6rem 2rem }
  main > header { align-items: center }
  h1 { font-size: 1.6rem }

  /* While there's a slider, the floor stays in the window, and what's below it scrolls underneath.
     Whatever is scrolled to, or takes the focus, stays clear of it. */
  main:has(.has-stopped) .floor { position: sticky; top: .5rem; z-index: 1 }
  main:has(.has-stopped) .floor::before { content: ""; position: absolute; inset: -.5rem -.6rem -.75rem; z-index: -1; backdrop-filter: blur(1.5rem) }
  :root:has(.has-stopped) { scroll-padding-top: calc(var(--floor-size) + 1.25rem) }
}

@media (prefers-reduced-motion: reduce) {
  * { animation: none !important; transition: none !important }
}
