/* On a phone the ground scrolls sideways, so that its pieces stay large enough to pick up. */
.stage { overflow-x: auto; border-radius: 14px; }
svg { display: block; width: 100%; min-width: 760px; user-select: none; }
