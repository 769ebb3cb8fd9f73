.caller { display: grid; grid-template-columns: 1fr auto; gap: .25rem; align-items: baseline }
h2 { margin: 0; font: 700 1.25rem/1.3 var(--font-heading); color: color-mix(in oklab, var(--team) 70%, white) }
small { color: #c3b5d9 }

/* There's always room for two lines, so that what's below doesn't jump about. */
p { grid-column: 1 / -1; min-height: 2lh; margin: 0; font-size: .97rem; line-height: 1.4 }
.objection { color: #ffa9b4 }
.news, .hindsight { grid-column: 1 / -1; font-size: .97rem; line-height: 1.4; color: var(--gold) }

/* The slider is below, so while it shows, the words have room for their longest and never move it. */
.has-stopped { height: 9rem; align-content: start; overflow-y: auto }

@container (max-width: 22.8rem) {
  .has-stopped { height: 10.4rem }
}
