.movable { cursor: grab; outline: none; touch-action: none; }
.movable:hover, .held { --grip-fill: light-dark(#0b6fc21c, #ffffff1c); }
.movable:focus-visible { --grip-edge: #2f95ea; }
.held { cursor: grabbing; }

/* Stet's look fades whatever is disabled, but a piece that's held still is part of the question. */
g[aria-disabled="true"] { opacity: 1; cursor: auto; }
