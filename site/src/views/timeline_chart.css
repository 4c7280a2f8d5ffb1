header { display: flex; flex-wrap: wrap; align-items: center; justify-content: space-between; gap: 0.5rem }

.plot { position: relative; margin-top: 0.25rem; touch-action: pan-y; cursor: crosshair; user-select: none }
.unopened, .future, .cursor { position: absolute; inset-block: 0; pointer-events: none }
.cursor { border-left: 1px solid var(--foreground); opacity: 0.45 }
.future { right: 0; border-left: 2px solid var(--foreground); background: var(--muted) }

.unopened span {
  display: block;
  padding: 0.15rem 0.4rem;
  font-size: 0.72rem;
  text-align: end;
  color: var(--muted-foreground);
}

@container (max-width: 15rem) {
  .unopened span { display: none }
}

.unopened {
  container-type: inline-size;
  background: repeating-linear-gradient(
    135deg,
    color-mix(in srgb, var(--unjudged) 13%, transparent) 0 2px,
    transparent 2px 8px
  );
}

.readout { min-height: 1.5em; margin: 0.5rem 0; font-size: 0.875rem; color: var(--muted-foreground) }
.readout strong { color: var(--tone) }

@media (max-width: 56rem) {
  .readout { min-height: 4.5em }
}
