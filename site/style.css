@import "stet/look";

@palette { color: #8a5a2b; gray: warm; buttons: ink }

:root {
  --radius: 8px;
  --font-heading: "Iowan Old Style", Charter, Georgia, "Liberation Serif", serif;
  --font-stamp: ui-monospace, "SF Mono", Menlo, Consolas, "DejaVu Sans Mono", monospace;
  --paper: light-dark(#f6f1e7, #171411);
  --kraft: light-dark(#d9b98a, #6b5232);
  --kraft-ink: light-dark(#35240f, #f6e7cd);
  --bad: light-dark(#c2321f, #ff8570);
  --suspect: light-dark(#a96800, #f0b849);
  --clean: light-dark(#2c7a66, #63c4a9);
  --unjudged: light-dark(#756d62, #a39a8d);
}

html, body { background: var(--paper) }
h1, h2, h3 { font-family: var(--font-heading); letter-spacing: 0 }

/* Whatever is inside one of these takes the verdict's color from --tone. */
.verdict-bad { --tone: var(--bad) }
.verdict-suspect { --tone: var(--suspect) }
.verdict-clean { --tone: var(--clean) }
.verdict-too_recent, .verdict-unknown { --tone: var(--unjudged) }

.masthead, main {
  padding-inline: max(1rem, 50% - 41rem, 2.2vw);
}

.masthead {
  display: flex;
  flex-wrap: wrap;
  align-items: center;
  gap: 0.25rem 2rem;
  min-height: 3.5rem;
  background: var(--kraft);
  color: var(--kraft-ink);
}

.masthead h1 {
  display: flex;
  align-items: center;
  gap: 0.5rem;
  margin: 0;
  font-size: 1.3rem;
}

main { padding-block: 1rem 3rem }

.panel {
  min-width: 0;
  padding: 1rem 1.25rem;
  border: 1px solid var(--border);
  border-radius: 12px;
  background: var(--card);
}

@media (max-width: 40rem) {
  .panel { padding-inline: 0.75rem }
}

.panel h3 { margin: 0; font-size: 1.2rem }

/* Every chart has its dates along the bottom, and a legend. */
.ticks { position: relative; height: 1.4rem; overflow: hidden; border-top: 1px solid var(--input) }

.ticks span {
  position: absolute;
  padding: 0.2rem 0 0 0.25rem;
  border-left: 1px solid var(--input);
  font-size: 0.72rem;
  white-space: nowrap;
  color: var(--muted-foreground);
}

.legend {
  display: flex;
  flex-wrap: wrap;
  gap: 0.2rem 1.1rem;
  margin: 0;
  padding: 0;
  list-style: none;
  font-size: 0.78rem;
  color: var(--muted-foreground);
}

.legend li { display: flex; align-items: center; gap: 0.35rem; margin: 0 }
.swatch { width: 0.7rem; height: 0.7rem; border-radius: 2px; background: var(--tone) }
.swatch:is(.verdict-too_recent, .verdict-unknown) { opacity: 0.4 }
.swatch.expected { opacity: 0.25 }
.legend .dot { width: 7px; height: 7px; border: 1px solid; border-radius: 50%; background: currentColor }
.legend .dot.uncertain { background: none }
