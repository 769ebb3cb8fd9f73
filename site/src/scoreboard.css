.scoreboard { display: grid; grid-template-columns: repeat(2, minmax(0, 1fr)); gap: .6rem; container-type: inline-size }

.team {
  position: relative;
  display: grid;
  grid-template-columns: 1fr auto;
  align-items: center;
  padding: .6rem .7rem .5rem;
  border: 2px solid transparent;
  border-radius: 16px;
  background: color-mix(in oklab, var(--team) 15%, #211533);
  transition: border-color .3s, box-shadow .3s;
}

.is-lit { border-color: var(--team); box-shadow: 0 0 22px -6px var(--team) }

h2 { grid-column: 1 / -1; margin: 0; font: 700 .95rem/1.2 var(--font-sans); color: color-mix(in oklab, var(--team) 70%, white); white-space: nowrap }
.total { margin: 0; font: 2.5rem/1.2 var(--font-heading); font-variant-numeric: lining-nums; letter-spacing: -.04em; white-space: nowrap }
h2 span { color: white }
.total small { display: block; margin-top: -.2rem; font: .8rem/1.2 var(--font-sans); letter-spacing: 0; color: #d8cde8 }
ul { margin: 0; padding: 0; font-size: .8rem; color: #d8cde8 }
li { display: flex; align-items: center; gap: .15rem; margin: 0; white-space: nowrap }
svg { width: 1.2rem }

.change {
  position: absolute;
  inset: -.6rem .6rem auto auto;
  padding: 0 .6rem;
  border-radius: 1rem;
  font-size: 1.1rem;
  font-weight: 700;
  color: var(--ink);
  background: var(--team);
}

.match { grid-column: 1 / -1; display: flex; align-items: baseline; gap: .6rem; padding: .25rem .8rem; border-radius: 12px; background: #ffffff0b; white-space: nowrap }
.match h3 { margin: 0 auto 0 0; font: 700 .95rem/1.5rem var(--font-sans); color: var(--gold) }
.match small { color: #c3b5d9 }
.match p { margin: 0; font-size: .95rem; line-height: 1.5rem; color: color-mix(in oklab, var(--team) 70%, white) }
.match b { padding: 0 .3em; border-radius: 6px; color: var(--ink); background: var(--team) }

/* In a narrow column the type is smaller, so that each line still fits. style.css explains the width. */
@container (max-width: 22.8rem) {
  .team { padding-inline: .45rem }
  ul, .total small { font-size: .72rem }
  .total { font-size: 2.1rem }
  .match { gap: .35rem; padding-inline: .45rem }
  .match h3, .match p { font-size: .8rem }
  .match small { font-size: .72rem }
}
