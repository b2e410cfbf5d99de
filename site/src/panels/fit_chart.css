svg { width: 100%; max-width: 40rem; }
text { fill: var(--muted-foreground); font-size: 12px; text-anchor: middle; }
.distance { text-anchor: end; }
.name { fill: currentColor; font-weight: 600; }
.grid { stroke: var(--border); }
polyline { fill: none; stroke: currentColor; stroke-width: 2; stroke-linejoin: round; }
circle { fill: currentColor; stroke: var(--card); stroke-width: 1.5; }

.series-0 { color: light-dark(#0d7a74, #4fd1c5); }
.series-1 { color: light-dark(#b5530c, #ffb454); }
.series-2 { color: light-dark(#b52d6b, #ff8fbd); }
.series-3 { color: light-dark(#55657a, #b4c0cf); }

@media (max-width: 33rem) {
  text { font-size: 15px; }
}
