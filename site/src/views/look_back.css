.look-back {
  display: grid;
  grid-template-columns: 1fr auto;
  align-items: center;
  gap: 0.3rem 0.5rem;
  padding: 0.65rem 0.75rem 0.5rem;
}

p { display: grid; margin: 0; line-height: 1.3 }
small { color: var(--muted-foreground) }
strong { font-variant-numeric: tabular-nums }
input { grid-column: 1 / -1; width: 100%; margin: 0 }
