svg { position: relative; display: block; width: 100%; overflow: hidden }

.caption {
  position: relative;
  margin: 0.5rem 0 0.25rem;
  font-size: 0.78rem;
  font-weight: 600;
}

.caption span { font-weight: 400; color: var(--muted-foreground) }
.caption.below { margin-block: 0 0.3rem }

.cartons { height: 1.9rem; fill: var(--kraft) }

.scaled { position: relative }
.gridline { position: absolute; inset-inline: 0; border-top: 1px solid var(--border) }
.gridline.half { top: 50% }
.gridline span { display: block; font-size: 0.72rem; color: var(--muted-foreground) }

.rates { height: 7.5rem; border-bottom: 1px solid var(--input) }
.rates rect, .verdicts rect { fill: var(--tone) }
.rates .expected { opacity: 0.25 }

.verdicts { height: 5px; margin-top: 3px }
.verdicts :is(.verdict-too_recent, .verdict-unknown) { opacity: 0.4 }

.threads { height: 6.5rem }
.threads path { fill: none; stroke: var(--tone); stroke-width: 1.1; vector-effect: non-scaling-stroke }
.threads g { transition: opacity 150ms }
.threads .dimmed { opacity: 0.25 }
.threads .lit path { stroke-width: 2.4 }

.calls { height: 2.6rem; overflow: visible }
.calls circle { fill: var(--tone); stroke: var(--tone) }
.calls .uncertain { fill: var(--card) }
