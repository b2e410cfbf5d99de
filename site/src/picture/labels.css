.label { pointer-events: none; }
.label text { fill: var(--paper); font-weight: 700; text-anchor: middle; }
.tilt rect { fill: var(--branch); }
.tilt text { font-size: 15px; }
.try circle { fill: var(--shot); }
.try text { font-size: 13px; }

@media (max-width: 60rem) {
  .label > * { scale: 1.35; }
}
