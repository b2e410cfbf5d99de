.stream { pointer-events: none; }
polyline { fill: none; stroke-linecap: round; stroke-linejoin: round; }
.bands { opacity: 0.22; }
/* With no gusts a band has no width, and its edge shows where the water goes on to. */
.band { fill: var(--branch); stroke: var(--branch); stroke-width: 2; stroke-linejoin: round; }
.arc { stroke: var(--branch); stroke-width: 4.5; }
.ripples { stroke: #fff; stroke-width: 1.6; stroke-dasharray: 5 19; animation: run 0.5s linear infinite; }
.trace { stroke: var(--ink); stroke-opacity: 0.55; stroke-width: 2; stroke-dasharray: 1 6; }
.impact { stroke: var(--refusal); stroke-width: 3.5; stroke-linecap: round; }

.shot { pointer-events: none; }
.shot polyline { stroke: var(--shot); stroke-width: 3; stroke-dasharray: 8 6; }

.held-stream { pointer-events: none; }
.held-stream polyline { stroke: var(--ink); stroke-width: 3.5; stroke-dasharray: 13 9; }
.held-stream circle { fill: var(--ink); stroke: var(--paper); stroke-width: 2; }

@keyframes run { to { stroke-dashoffset: -24; } }

.jet { stroke: #38b6f5; stroke-width: 7; }
.mist { stroke: #7fd3ff; stroke-width: 14; opacity: 0.45; filter: blur(2px); }
.wider { stroke-width: 24; filter: blur(5px); }
.water .ripples { stroke-width: 3; animation-duration: 0.14s; }
.drop { fill: #56c2fa; animation: splash 450ms ease-out infinite; }

@keyframes splash { to { transform: translateY(-38px); opacity: 0; } }
