.board {
  display: block;
  width: 100%;
  border-radius: 4%;
  background: radial-gradient(circle at 50% 42%, #fffaf0 35%, #f6e3c6);
  box-shadow: 0 7px 0 #c9a77c, 0 24px 60px #0008;
  -webkit-tap-highlight-color: transparent;
  -webkit-user-select: none;
  user-select: none;
}

.dot { fill: #cdb592 }
.labels { pointer-events: none }

.is-open { touch-action: none }
.is-open .person { cursor: grab }
.is-open .is-resting { cursor: not-allowed }

.halo { fill: transparent; transition: fill .15s }

/* The look fades whatever is disabled, which would show the sleeves through a resting head. */
.person { opacity: 1; outline: none; cursor: default }
.person:focus-visible .halo { stroke: #7443c9; stroke-width: 5 }
.body { scale: 1.15; transition: scale .15s }
.is-held .body { scale: 1.35 }
.is-held .halo { fill: #8a5cd644 }
.is-suggested .halo { fill: #ffc41f99 }

@media (hover: hover) {
  .is-open .person:not(.is-resting):hover .halo { fill: #8a5cd644 }
}

.snore { font-size: 26px; font-weight: 700; fill: #7443c9; animation: snore 1.4s ease-in-out infinite alternate }

@keyframes snore { to { translate: 3px -5px; opacity: .6 } }

.is-dancing .body { animation: dance .7s 8 ease-in-out }
.is-dancing .person:nth-child(odd) .body { animation-direction: reverse }

@keyframes dance { 25% { rotate: -12deg; translate: 0 -5px } 75% { rotate: 12deg; translate: 0 -5px } }
