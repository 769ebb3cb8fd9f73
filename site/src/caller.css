.caller { display: grid; grid-template-columns: 1fr auto; gap: .25rem; align-items: baseline }
h2 { margin: 0; font: 700 1.25rem/1.3 var(--font-heading); color: color-mix(in oklab, var(--team) 70%, white) }
small { color: #c3b5d9 }

/* There's always room for two lines, so that what's below doesn't jump about. */
p { grid-column: 1 / -1; min-height: 2lh; margin: 0; font-size: .97rem; line-height: 1.4 }
.objection { color: #ffa9b4 }
.news { grid-column: 1 / -1; font-size: .97rem; line-height: 1.4; color: var(--gold) }

.afterthought { margin-top: calc(.6rem - var(--gutter)); overflow-y: auto }
.hindsight { color: var(--gold) }
