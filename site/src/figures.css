.arms, .head { stroke: var(--ink); stroke-width: 2.5; stroke-linecap: round; stroke-linejoin: round }
.sleeve { fill: var(--team) }
.stripe { stroke: #fff3dc; stroke-width: 3; stroke-dasharray: 7 10 }

.line { fill: none }
.grin { fill: white }
.eyes { stroke-width: 5.5 }
.glasses { fill: none; stroke-width: 1.6 }

.burst, .bead { animation: pop .35s cubic-bezier(.3, 1.8, .6, 1) }
.burst { scale: .85 }
.burst path { fill: var(--team); stroke: var(--ink); stroke-width: 2.5; stroke-linejoin: round }
.burst circle { fill: white }
.bead circle { fill: white; stroke: var(--ink); stroke-width: 2 }
.bead path { fill: var(--team) }

@keyframes pop { from { scale: 0 } }
