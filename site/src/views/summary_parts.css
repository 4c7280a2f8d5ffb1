.summary { display: grid; gap: 0.3rem; outline: none }
.summary p, .summary h2 { margin: 0 }
.summary h2 { font-size: clamp(1.5rem, 3vw, 2.15rem); line-height: 1.15 }
.summary:is(.verdict-bad, .verdict-suspect) h2 { color: var(--tone) }
.subject { font-weight: 600; overflow-wrap: anywhere }
.subject span { font-weight: 400 }
.account { color: var(--muted-foreground) }

.figures {
  display: grid;
  grid-template-columns: repeat(4, minmax(0, 1fr));
  gap: 0.75rem 1rem;
  margin: 0;
}

.figures div { padding-inline-start: 0.8rem; border-inline-start: 2px solid var(--kraft) }
.figures dt, .figures dd { margin: 0; font-size: 0.82rem; font-weight: 400 }
.figures dd:not(.warning) { color: var(--muted-foreground) }
.figures dt { color: var(--foreground) }

.figures dt + dd:not(.warning) {
  font: 700 1.75rem/1.2 var(--font-heading);
  font-variant-numeric: lining-nums;
  color: var(--foreground);
}

@media (max-width: 44rem) {
  .figures { grid-template-columns: repeat(2, minmax(0, 1fr)) }
}
