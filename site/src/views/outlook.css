.outlook { display: grid; grid-template-columns: repeat(auto-fit, minmax(min(22rem, 100%), 1fr)); gap: 1rem }

section { display: flex; flex-direction: column }
p { flex: 1; margin: 0.25rem 0 0.75rem; color: var(--muted-foreground) }
strong { color: var(--foreground) }
.legend { margin-top: 0.5rem }
.logged { --tone: var(--primary-text) }
.coming { --tone: color-mix(in srgb, var(--kraft) 70%, transparent) }

ol, .curve { position: relative; height: 8.5rem }
ol { display: flex; margin: 0; padding: 0; list-style: none }
ol li { display: flex; flex: 1; flex-direction: column; justify-content: end; min-width: 0; margin: 0 }
ol i { margin-inline: 10%; border-radius: 3px 3px 0 0; background: var(--primary-text) }
.ahead i { background: color-mix(in srgb, var(--kraft) 70%, transparent) }
li:not(.ahead) + .ahead { border-left: 1px dashed var(--input) }
.count { font-size: 0.72rem; text-align: center; color: var(--muted-foreground) }

/* In a narrow chart, long numbers would run together, so they stand on end. */
ol { container-type: inline-size }

@container (max-width: 24rem) {
  .long .count { align-self: center; padding-inline-start: 0.15rem; writing-mode: vertical-rl; rotate: 180deg }
  .long i { flex: none }
}

svg { display: block; width: 100%; height: 100%; overflow: visible }
polygon { fill: color-mix(in srgb, var(--kraft) 70%, transparent) }
polyline { fill: none; stroke: var(--primary-text); stroke-width: 2; vector-effect: non-scaling-stroke }

.marker { position: absolute; bottom: 0; border-left: 1px dashed var(--input) }
.marker span { position: absolute; top: 0.5rem; left: 0.3rem; font-size: 0.72rem; white-space: nowrap }
