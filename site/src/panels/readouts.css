.verdict {
  display: flex;
  flex-wrap: wrap;
  align-items: center;
  gap: 0 0.5rem;
  color: light-dark(#146c3a, #6fdc9b);
}

.verdict.refused { color: var(--refusal); }
.verdict strong { font-size: 1.125rem; }
.verdict span { color: var(--muted-foreground); }

.readouts {
  display: grid;
  grid-template-columns: repeat(auto-fit, minmax(10rem, 1fr));
  gap: 0.75rem;
  font-variant-numeric: tabular-nums;
}

section {
  padding: 0.75rem 1rem;
  border: 1px solid var(--border);
  border-radius: 12px;
  background: var(--card);
}

h2 { color: var(--branch, var(--muted-foreground)); font-size: 0.875rem; }
section strong { display: block; color: var(--branch, inherit); font-size: 1.75rem; line-height: 2.5rem; }
section.withheld strong { color: var(--muted-foreground); font-size: 1.25rem; }
p { margin: 0; font-size: 0.8125rem; }
p:not(.warning) { color: var(--muted-foreground); }
p.notable { margin-top: 0.25rem; color: inherit; font-size: 0.9375rem; font-weight: 600; }
#parking button { height: auto; margin-top: 0.5rem; padding-block: 0.25rem; white-space: normal; }
.headline { display: flex; flex-wrap: wrap; align-items: center; justify-content: space-between; }
.spray { gap: 0.25rem; background: var(--branch); color: var(--paper); }

.actions {
  display: grid;
  flex: 1 0 100%;
  grid-template-columns: repeat(auto-fit, minmax(4.25rem, 1fr));
  gap: 0.375rem;
  margin-bottom: 0.5rem;
}

/* A wide picture has room for the verdict in its sky. */
@media (min-width: 60rem) {
  .verdict {
    position: absolute;
    top: 0.75rem;
    right: 0.75rem;
    padding: 0.375rem 1rem;
    border-radius: 2rem;
    background: color-mix(in srgb, var(--paper) 82%, transparent);
    pointer-events: none;
  }

  .verdict.leftward { right: auto; left: 0.75rem; }
}

/* With a line of its own, a longer sentence can't push the picture down in the middle of a drag. */
@media (max-width: 40rem) {
  .verdict span { flex-basis: 100%; }
}

@media (max-width: 33rem) {
  #water { grid-column: 1 / -1; }
}
