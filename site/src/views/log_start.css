.log-start { margin: 0 0 1rem; font-size: 0.85rem; color: var(--muted-foreground) }
.doubt { margin: 0 0 1rem }
