section { display: grid; grid-template-columns: minmax(0, 1fr); gap: 0.5rem }
section :global(tr:not(:hover)), section :global(th) { --row-background: var(--card) }
section :global(th) { background: var(--card) }
