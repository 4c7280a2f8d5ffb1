.stamp {
  display: grid;
  grid-template-columns: repeat(6, 1fr);
  gap: 0 0.3rem;
  padding: 0.6rem 1.5rem 0.3rem;
  border-radius: 6px;
  background:
    repeating-linear-gradient(90deg, transparent 0 5px, rgb(0 0 0 / 0.04) 5px 7px),
    var(--kraft);
  color: var(--kraft-ink);
  text-align: center;
}

b {
  display: grid;
  place-items: center;
  height: 2.5rem;
  border-bottom: 2px solid color-mix(in srgb, var(--kraft-ink) 35%, transparent);
  font: 700 1.8rem/1 var(--font-stamp);
}

b:nth-child(2), b:nth-child(4) { margin-right: 0.4rem }
b:nth-child(3), b:nth-child(5) { margin-left: 0.4rem }
.smudged { color: transparent; text-shadow: -3px 2px 7px var(--kraft-ink), 3px -2px 8px var(--kraft-ink) }
.either { font-size: 1.05rem }
.stamp small { grid-column: span 2; font-size: 0.7rem; color: inherit }

.preview { font-size: 0.85rem }
p { margin: 0 }
ol { margin: 0.3rem 0 0; padding: 0; list-style: none }
li { display: grid; grid-template-columns: 5.6rem 1fr 2.2rem 6.8rem; align-items: center; gap: 0.4rem; margin: 0 }
li > i { background: var(--muted) }
li i i { display: block; height: 0.45rem; background: var(--tone) }
li small { color: var(--tone) }
.number { text-align: end }
