figure { margin: 0; overflow: hidden; border-radius: 14px; background: var(--apron); }
figcaption { margin: 0; padding: 0 0.75rem 0.5rem; color: #c3ccd8; font-size: 0.75rem; text-align: center; }

/* On a phone the ground scrolls sideways, so that its pieces stay large enough to pick up. */
.stage { overflow-x: auto; }
svg { display: block; width: 100%; min-width: 760px; user-select: none; }
.faded { opacity: 0.45; }
