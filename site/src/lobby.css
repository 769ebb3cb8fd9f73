fieldset { display: grid; grid-template-columns: 1fr 1fr; gap: .5rem }
fieldset > div { display: grid }
fieldset:disabled { opacity: .45 }

.choice {
  display: grid;
  grid-template-columns: auto 1fr;
  gap: .1rem .5rem;
  align-content: start;
  align-items: center;
  padding: .6rem .7rem;
  border: 2px solid #ffffff1c;
  border-radius: 12px;
  cursor: pointer;
}

.choice:has(:checked) { border-color: var(--team, var(--gold)); background: #ffffff0f }
.choice small { grid-column: 1 / -1; margin: 0; padding: 0 }
.choice strong { grid-area: 1 / 2 }
