.lobby { width: 58rem; padding: 0 }
form { display: grid; grid-template: auto auto auto / 23rem minmax(0, 1fr); gap: 1rem 1.5rem; max-width: none; padding: 1.25rem 1.25rem 0 }
form > * { margin: 0 }
h2, footer { grid-column: 1 / -1 }
.terms { display: grid; gap: .9rem; align-content: start }

/* Beside the choices, the pictures take their height from them, and scroll by themselves. */
form > :global(.gallery) { contain: size }

/* Whatever is scrolled to stays clear of the footer. */
h2, .choice input, form :global(.knot), form :global(.knot input) { scroll-margin-block: 1.5rem 6rem }

footer { position: sticky; bottom: 0; display: flex; flex-wrap: nowrap; align-items: end; gap: .5rem; padding-block: .5rem .9rem; background: #281a3e }
footer label { margin-right: auto; gap: .2rem; white-space: nowrap }
footer input { width: 6.5rem }

fieldset { display: grid; grid-template-columns: 1fr 1fr; gap: .5rem }
fieldset > div { display: grid }
fieldset:disabled { opacity: .45 }

.choice {
  display: grid;
  grid-template-columns: auto 1fr;
  gap: .1rem .5rem;
  align-content: start;
  align-items: center;
  padding: .6rem .7rem;
  border: 2px solid #ffffff1c;
  border-radius: 12px;
  cursor: pointer;
}

.choice:has(:checked) { border-color: var(--team, var(--gold)); background: #ffffff0f }
.choice small { grid-column: 1 / -1; margin: 0; padding: 0 }
.choice strong { grid-area: 1 / 2 }

@media (max-width: 46rem) {
  form { display: flex; flex-direction: column; padding: 1rem .75rem 0 }
  form > :global(.gallery) { contain: none }
  .terms { gap: .6rem }
  .choice { padding: .4rem .5rem }
  .choice small { font-size: .72rem; line-height: 1.25 }
  footer label { font-size: .75rem }
  footer input { width: 5.5rem }
}
