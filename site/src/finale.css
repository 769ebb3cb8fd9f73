.finale { position: absolute; inset: 0; display: grid; place-items: center; overflow: hidden; border-radius: 4%; pointer-events: none }

p {
  margin: 0;
  padding: .25em .7em;
  border: 4px solid var(--ink);
  border-radius: .4em;
  font: 700 clamp(2rem, 9vmin, 4.5rem)/1.2 var(--font-heading);
  color: var(--ink);
  background: var(--team);
  box-shadow: 0 .14em 0 var(--ink);
  rotate: -4deg;
  opacity: 0;
  animation: announce 3.2s .5s;
}

i { position: absolute; top: -5%; width: 1.5%; height: 2.6%; border-radius: 2px; background: var(--team); animation: fall ease-in }
i:nth-child(4n) { background: var(--gold) }
i:nth-child(5n) { background: #a678f0 }

@keyframes announce { 0% { scale: .4 } 8% { scale: 1.08; opacity: 1 } 12%, 85% { scale: 1; opacity: 1 } }
@keyframes fall { to { top: 105%; transform: rotate3d(1, 2, 1, 900deg) } }
