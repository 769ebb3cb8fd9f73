.game-buttons { display: grid; grid-template-columns: 2fr 2.2fr 3.1fr 3fr; gap: .4rem }
.game-buttons button { min-width: 0; min-height: 2.75rem; gap: .3rem; padding: 0; font-size: .875rem; white-space: nowrap }
.game-buttons button:not(.primary) { border-color: #ffffff26; background: #ffffff12 }
.game-buttons button:not(.primary):enabled:hover { background: #ffffff26 }

@container (max-width: 22.8rem) {
  .game-buttons button { flex-direction: column; gap: .1rem; font-size: .8rem; line-height: 1.2 }
}
