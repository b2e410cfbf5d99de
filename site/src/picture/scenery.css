.zenith { stop-color: light-dark(#b9dcf5, #0b1630); }
.horizon { stop-color: light-dark(#fdf3e1, #2f4066); }
.sky { fill: url(#sky); }
.hills { fill: light-dark(#dde6df, #263657); }
.terminal { fill: light-dark(#cbd8d8, #1f2d4b); }
.apron { fill: var(--apron); }
.level { stroke: var(--ink); stroke-opacity: 0.16; stroke-dasharray: 2 7; }
.height { fill: var(--ink); opacity: 0.7; font-size: 13px; }
.tick { stroke: #8793a3; }
.mark { fill: #c3ccd8; font-size: 13px; text-anchor: middle; }
.pole { stroke: #93a1ad; stroke-width: 2.5; }

.breeze path {
  stroke: light-dark(#fff, #ffffff38);
  stroke-width: 2;
  stroke-linecap: round;
  animation: blow linear infinite;
}

.leftward path { animation-direction: reverse; }

@keyframes blow { to { stroke-dashoffset: -640; } }

@media (max-width: 60rem) {
  .height, .mark { font-size: 18px; }
}
