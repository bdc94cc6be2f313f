figure { margin: 1.25rem 0 0.75rem }
figcaption { color: var(--foreground); font-size: inherit; font-weight: 600 }
svg { overflow: visible }
.chart { display: block; width: calc(100% - 1.5rem); margin: 1.75rem auto 0 }

polygon {
  fill: light-dark(#dceafa, #2b4262);
  stroke: var(--status);
  stroke-width: 2;
  stroke-linejoin: round;
  vector-effect: non-scaling-stroke;
}

line { stroke: var(--muted-foreground); stroke-dasharray: 5 4 }
text { fill: var(--muted-foreground); font-size: 0.75rem }
.limit { stroke: var(--card); stroke-width: 4; stroke-linejoin: round; paint-order: stroke }
