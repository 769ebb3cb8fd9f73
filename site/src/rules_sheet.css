strong { color: #fff6e6 }

.short-rules { margin: 0; font-size: .95rem; line-height: 1.45; color: #cfc2e3 }
.short-rules strong { color: var(--gold) }

.full-rules { display: grid; gap: .9rem }
.full-rules > * { margin: 0 }
h2 { outline: none }
h3 { font-size: 1.1rem }
ol { display: grid; gap: .45rem; padding-left: 1.3rem }
figure { display: grid; grid-template-columns: 4.5rem 1fr; gap: 1rem; align-items: center }
figcaption { margin: 0; font-size: inherit; color: inherit }
svg { border-radius: 10px; background: #fffaf0 }
path { stroke: var(--team); stroke-width: 9; stroke-linecap: round }
