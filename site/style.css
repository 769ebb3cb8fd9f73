@import "stet/look";

@palette { color: #8a5cd6; buttons: ink }

:root {
  --blue: #4199f0;
  --orange: #ff8438;
  --ink: #2b1b3d;
  --gold: #ffd35c;
  --gutter: clamp(.75rem, 10dvh - 3.25rem, 1.75rem);
  --radius: 12px;
  --font-sans: ui-rounded, "Nunito", "Avenir Next", "Segoe UI", "Liberation Sans", sans-serif;
  --font-heading: "Iowan Old Style", Georgia, "DejaVu Serif", serif;
}

.blue { --team: var(--blue) }
.orange { --team: var(--orange) }
.level { --team: var(--gold) }

body { min-height: 100dvh; background: radial-gradient(circle at 35% 30%, #3d2760, #1b1129 75%) #1b1129 }

h1 { margin: 0 auto 0 0; font: 700 1.6rem/1 var(--font-heading); color: #fff6e6 }
h1 span { display: block; font-size: .56em; line-height: 1.5; font-style: italic; color: var(--gold) }

dialog { background: #281a3e }
dialog::backdrop { background: #120a1dbb }
dialog h2 { font-size: 1.4rem }

button.primary { color: var(--ink); background: var(--gold); font-weight: 700 }

@media (min-width: 100rem) {
  :root { font-size: max(100%, 2dvh) }
}

@media (prefers-reduced-motion: reduce) {
  * { animation: none !important; transition: none !important }
}

/* There are two layouts, sideways and upright, and a window gets exactly one. Both have these. */
main { background: none }
main > header { display: flex; flex-wrap: wrap; gap: .4rem }
.floor { position: relative }
.panel { position: relative; display: flex; flex-direction: column; gap: var(--gutter); container-type: inline-size }

/* The score, the prompts and the buttons each have a narrow form, in their own style sheets. All
   three take it at 22.8rem, just under the column's width on a phone that's 390px wide, so that they
   change together. They don't have to agree, since none relies on the form of another. */

/* Sideways, the floor is as large as the window allows, and everything else goes in a column beside
   it. The floor stays in the window while that column scrolls. */
@media (width > 34rem) and (orientation: landscape) {
  main {
    display: grid;
    grid-template-areas: "floor header" "floor scores" "floor panel";
    grid-template-rows: auto auto 1fr;
    row-gap: var(--gutter);
    justify-content: center;
    padding: var(--edge);
  }

  main > header { grid-area: header; align-items: start }
  .floor { grid-area: floor; position: sticky; top: var(--edge); align-self: start }
  .scoreboard { grid-area: scores }
  .panel { grid-area: panel }

  /* A roomy window has wide margins, and a column of fixed width. */
  @media (width > 56rem) and (height > 26rem) {
    main { --edge: 1.5rem; grid-template-columns: minmax(0, calc(100dvh - 3.5rem)) 24rem; column-gap: 2.25rem }
    h1 { font-size: 2.4rem }
  }

  /* In a small one, the column takes what the floor leaves. */
  @media (width <= 56rem), (height <= 26rem) {
    main { --edge: .75rem; grid-template-columns: minmax(0, calc(100dvh - 1.5rem)) minmax(19rem, 1fr); column-gap: .75rem; max-width: 56rem; margin-inline: auto }
  }
}

/* Upright, the floor goes under the score, and leaves 8rem of the window for that, or more for a
   match's totals. */
@media (width <= 34rem), (orientation: portrait) {
  :root { --gutter: .75rem; --score-room: 8rem; --floor-size: min(100vw - 1.2rem, 40rem, 100dvh - var(--score-room)) }
  :root:has(.in-match) { --score-room: 10.5rem }
  main { display: flex; flex-direction: column; gap: .75rem; max-width: 41.2rem; margin-inline: auto; padding: .75rem .6rem 2rem }
  main > header { align-items: center }
  .floor > * { max-width: var(--floor-size); margin-inline: auto }
  .panel { margin-top: .4rem }

  /* Once play has stopped there's a slider. The floor then stays in the window, and what's below it
     scrolls underneath. Whatever is scrolled to, or takes the focus, stays clear of it. */
  main:has(.has-stopped) .floor { position: sticky; top: .5rem; z-index: 1 }
  main:has(.has-stopped) .floor::before { content: ""; position: absolute; inset: -.5rem -.6rem -.75rem; z-index: -1; backdrop-filter: blur(1.5rem) }
  :root:has(.has-stopped) { scroll-padding-top: calc(var(--floor-size) + 1.25rem) }
}
