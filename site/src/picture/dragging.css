.movable { cursor: grab; outline: none; touch-action: none; }
.movable:hover, .dragged { --grip-fill: light-dark(#0b6fc21c, #ffffff1c); }
.movable:focus-visible { --grip-edge: #2f95ea; }
.dragged { cursor: grabbing; }

/* Stet's look fades whatever is disabled, but a piece that can't move is part of the question. */
g[aria-disabled="true"] { opacity: 1; cursor: auto; }
