/* A grip is the area by which a piece can be picked up. */
.grip { fill: var(--grip-fill, transparent); stroke: var(--grip-edge, none); stroke-width: 2; }

.crowded { opacity: 0.5; }
.body { fill: #d3e32b; stroke: #5f6b12; stroke-linejoin: round; }
.boom { fill: none; stroke: #6b7685; stroke-width: 3; stroke-linejoin: round; }
.nozzle { stroke: #d9382c; stroke-width: 5; stroke-linecap: round; }
.wheel { fill: #b8c0c9; stroke: #161b22; stroke-width: 5; }

.solid { fill: #6b7685; }
.kind-container .solid { fill: #b9603a; }
.kind-fence .solid { fill: #d9382c; }
.kind-tower .solid { fill: #a99c8c; }
.rib { stroke: #8c4425; stroke-width: 1.5; }
.hull { fill: #f4f6f8; stroke: #55657a; stroke-width: 1.4; }
.nose { fill: #d9dfe6; stroke: #9aa7b6; }
.glass { fill: #1f3447; }

.flame { animation: flicker 0.7s ease-in-out infinite alternate; }
.core { animation-duration: 0.45s; }

@keyframes flicker { to { transform: scale(0.95, 0.86) skewX(5deg); } }

.halo { fill: none; stroke: #17202b; stroke-width: 6; }
.ring { fill: none; stroke: #fff; stroke-width: 2.5; stroke-linecap: round; }
.missed .halo { stroke: #d42a1e; }
.refusal { fill: #d42a1e; pointer-events: none; }
.refusal path { stroke: #d42a1e; stroke-width: 2; }
.refusal text { fill: #fff; font-size: 15px; font-weight: 700; text-anchor: middle; }
