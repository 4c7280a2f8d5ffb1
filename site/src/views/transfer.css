header { display: flex; flex-wrap: wrap; align-items: baseline; gap: 0 0.5rem }
h2 { flex: 1 }
.hint { margin: 0.75rem 0 0; font-size: 0.8rem; color: var(--muted-foreground) }
