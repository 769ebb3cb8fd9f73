.name {
  font-size: 22px;
  font-weight: 700;
  text-anchor: middle;
  fill: var(--ink);
  stroke: #fffaf0;
  stroke-width: 7;
  stroke-linejoin: round;
  paint-order: stroke;
}

.no-entry { fill: #d3264a; stroke: white; stroke-width: 3.5; stroke-linecap: round }
