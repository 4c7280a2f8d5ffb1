.findings {
  display: grid;
  grid-template-columns: 15.5rem minmax(0, 1fr);
  align-items: start;
  gap: 1.25rem 2rem;
}

article, aside { display: grid; grid-template-columns: minmax(0, 1fr); gap: 1rem }

.shared { margin: 0 }

nav h2 {
  margin: 0.25rem 0 0.6rem;
  font: 600 0.75rem var(--font-sans);
  letter-spacing: 0.06em;
  text-transform: uppercase;
  color: var(--muted-foreground);
}

ul { display: grid; gap: 0.4rem; margin: 0; padding: 0; list-style: none }
li { margin: 0 }

.part {
  display: grid;
  grid-template-columns: minmax(0, 1fr) auto;
  align-items: baseline;
  gap: 0.1rem 0.5rem;
  width: 100%;
  padding: 0.55rem 0.75rem;
  border: 1px solid transparent;
  border-radius: 10px;
  text-align: start;
  overflow-wrap: anywhere;
}

.part:hover { background: color-mix(in srgb, var(--card) 60%, transparent) }
.part[aria-pressed="true"] { border-color: var(--tone); background: var(--card) }
.part small { font-size: 0.78rem; color: var(--muted-foreground) }
.part .standing { font-weight: 600; text-align: end; color: var(--tone) }
.part :global(svg) { grid-column: 1 / -1 }
.to-come { font-size: 0.82rem; text-align: end; font-variant-numeric: tabular-nums }

.welcome { display: grid; gap: 0.75rem; max-width: 36rem; margin: 3rem auto; padding: 2rem }
.welcome h2 { margin: 0; font-size: 1.75rem }
.welcome p { margin: 0 }

/* A long list of parts scrolls by itself, so that the chosen one's case stays in view. */
@media (min-width: 56.01rem) {
  nav ul { max-height: 56rem; overflow-y: auto }
}

@media (max-width: 56rem) {
  .findings { grid-template-columns: minmax(0, 1fr) }
  ul { grid-auto-flow: column; grid-auto-columns: 14.5rem; overflow-x: auto; padding-bottom: 0.4rem }
}
