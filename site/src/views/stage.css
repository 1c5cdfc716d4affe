svg { display: block; width: 100%; }
.dot { fill: var(--paper-dot); }

.cloth {
  fill: color-mix(in srgb, var(--piece) 17%, transparent);
  stroke: color-mix(in srgb, var(--piece) 35%, transparent);
  stroke-linejoin: round;
}

.stitches { fill: none; stroke: var(--piece); stroke-width: 1.8; stroke-dasharray: 6 2.5; }
.handling { fill: none; stroke: var(--piece); stroke-linecap: round; opacity: 0.7; }
.pucker { fill: none; stroke: var(--off); stroke-width: 7; opacity: 0.3; }

.notch path { fill: var(--piece); }
.ghost path { fill: none; stroke: var(--foreground); stroke-dasharray: 2 1.5; }
.first .notch path { scale: 1 -1; }

.pin { fill: none; stroke: var(--foreground); stroke-width: 1.2; }

.mark-name {
  fill: var(--foreground);
  stroke: var(--paper);
  stroke-width: 3px;
  stroke-opacity: 0.6;
  stroke-linejoin: round;
  paint-order: stroke;
  font-size: 13px;
  font-weight: 550;
  text-anchor: middle;
  dominant-baseline: middle;
}

@media (width < 40rem) {
  svg { margin-bottom: 2rem; }
  .mark-name { font-size: 18px; }
}
