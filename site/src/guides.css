.reach { fill: #8a5cd62b }
.home { fill: none; stroke: #b3946a; stroke-width: 2.5; stroke-dasharray: 6 6.5 }
.target { fill: #fff9; stroke: #7443c9; stroke-width: 4 }
.hinted { fill: #ffd35c66; stroke: #e0a100 }
.arrow { fill: var(--gold); stroke: var(--ink); stroke-width: 2; stroke-linejoin: round }
.trail { fill: #c9ab80 }
.reach, .target, .trail { animation: appear .25s }

@keyframes appear { from { opacity: 0 } }

.thoughts path { fill: var(--team); stroke: var(--team); stroke-width: 2.5; opacity: 0; animation: consider 1.2s infinite }

@keyframes consider { 5% { opacity: .55 } 25% { opacity: 0 } }
