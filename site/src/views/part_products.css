section { display: grid; grid-template-columns: minmax(0, 1fr); gap: 0.6rem }
p { margin: 0; color: var(--muted-foreground) }
ul { display: flex; flex-wrap: wrap; gap: 0.4rem; margin: 0; padding: 0; list-style: none }

li {
  display: flex;
  flex-wrap: wrap;
  align-items: baseline;
  gap: 0 0.5rem;
  margin: 0;
  padding: 0.25rem 0.7rem;
  border: 1px solid var(--border);
  border-radius: var(--radius);
  overflow-wrap: anywhere;
}

li span { font-weight: 600 }
li button { font-size: 0.82rem }
small, .left-out span { color: var(--muted-foreground) }
.left-out { border-style: dashed }
.left-out span { font-weight: 400; text-decoration: line-through }
label { max-width: 18rem }
