@import "stet/look";

@palette { color: #8a5a2b; gray: warm; buttons: ink }

:root {
  --radius: 8px;
  --font-heading: "Iowan Old Style", Charter, Georgia, "Liberation Serif", serif;
  --font-stamp: ui-monospace, "SF Mono", Menlo, Consolas, "DejaVu Sans Mono", monospace;
  --paper: light-dark(#f6f1e7, #171411);
  --kraft: light-dark(#d9b98a, #6b5232);
  --kraft-ink: light-dark(#35240f, #f6e7cd);
  --bad: light-dark(#c2321f, #ff8570);
  --suspect: light-dark(#a96800, #f0b849);
  --clean: light-dark(#2c7a66, #63c4a9);
  --unjudged: light-dark(#756d62, #a39a8d);
}

html, body { background: var(--paper) }
h1, h2, h3 { font-family: var(--font-heading); letter-spacing: 0 }

/* Whatever is inside one of these takes the verdict's color from --tone. */
.verdict-bad { --tone: var(--bad) }
.verdict-suspect { --tone: var(--suspect) }
.verdict-clean { --tone: var(--clean) }
.verdict-too_recent, .verdict-unknown { --tone: var(--unjudged) }

.masthead, .banner, main {
  padding-inline: max(1rem, 50% - 41rem, 2.2vw);
}

.masthead {
  display: flex;
  flex-wrap: wrap;
  align-items: center;
  gap: 0.25rem 2rem;
  min-height: 3.5rem;
  background: var(--kraft);
  color: var(--kraft-ink);
}

.masthead h1 {
  display: flex;
  align-items: center;
  gap: 0.5rem;
  margin: 0;
  font-size: 1.3rem;
}

.masthead [role="tablist"] { align-self: stretch; margin: 0; border: 0; box-shadow: none }
.masthead [role="tab"] { height: auto; min-height: 2.75rem; font-size: 0.95rem; color: inherit }
.masthead .segmented { margin-inline-start: auto; background: color-mix(in srgb, var(--card) 45%, transparent) }
.masthead .segmented button { color: inherit }

.banner {
  margin: 0;
  padding-block: 0.35rem;
  background: color-mix(in srgb, var(--kraft) 35%, var(--paper));
  font-size: 0.85rem;
}

main [role="tabpanel"] { margin: 0; padding: 0 }
main { padding-block: 1rem 3rem }

.panel {
  min-width: 0;
  padding: 1rem 1.25rem;
  border: 1px solid var(--border);
  border-radius: 12px;
  background: var(--card);
}

@media (max-width: 40rem) {
  .masthead { padding-top: 0.6rem; column-gap: 1rem }
  .panel { padding-inline: 0.75rem }
}

.panel h3 { margin: 0; font-size: 1.2rem }

/* Every chart has its dates along the bottom, and a legend. */
.ticks { position: relative; height: 1.4rem; overflow: hidden; border-top: 1px solid var(--input) }

.ticks span {
  position: absolute;
  padding: 0.2rem 0 0 0.25rem;
  border-left: 1px solid var(--input);
  font-size: 0.72rem;
  white-space: nowrap;
  color: var(--muted-foreground);
}

.legend {
  display: flex;
  flex-wrap: wrap;
  gap: 0.2rem 1.1rem;
  margin: 0;
  padding: 0;
  list-style: none;
  font-size: 0.78rem;
  color: var(--muted-foreground);
}

.legend li { display: flex; align-items: center; gap: 0.35rem; margin: 0 }
.swatch { width: 0.7rem; height: 0.7rem; border-radius: 2px; background: var(--tone) }
.swatch:is(.verdict-too_recent, .verdict-unknown) { opacity: 0.4 }
.swatch.expected { opacity: 0.25 }
.legend .dot { width: 7px; height: 7px; border: 1px solid; border-radius: 50%; background: currentColor }
.legend .dot.uncertain { background: none }

/* A form beside the table that it adds to. */
.desk { display: grid; grid-template-columns: 22rem minmax(0, 1fr); align-items: start; gap: 1rem }
.desk h2, dialog h2 { margin: 0 0 0.75rem; font-size: 1.3rem }
form { gap: 0.75rem }
form footer { margin: 0; padding: 0; border: 0 }
form .field-error { margin-top: -0.4rem }
.pair { display: grid; grid-template-columns: repeat(2, minmax(0, 1fr)); gap: 0.75rem }
.pair.counted { grid-template-columns: minmax(0, 1fr) 5.5rem }
.code { font-family: var(--font-stamp) }
.row-buttons { display: inline-flex }
.note { display: block; max-width: 12rem; overflow-wrap: anywhere; color: var(--muted-foreground) }
.desk tr:not(:hover), .desk th { --row-background: var(--card) }
.desk th { background: var(--card) }

/* A call's buttons stay in sight beside the form. */
@media (min-width: 64.01rem) {
  .desk :is(th, td):not(:first-child) { padding-inline-start: 0.1rem }
}

.toned { font-weight: 500; color: var(--tone) }

@media (max-width: 64rem) {
  .desk { grid-template-columns: minmax(0, 1fr) }
}
