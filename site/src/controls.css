.game-buttons { display: flex; gap: .5rem }
.game-buttons button { flex: auto; min-height: 2.75rem; padding-inline: .5rem }
.game-buttons button:not(.primary) { border-color: #ffffff26; background: #ffffff12 }
.game-buttons button:not(.primary):enabled:hover { background: #ffffff26 }
