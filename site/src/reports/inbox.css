.inbox { display: grid; grid-template-columns: minmax(0, 1fr); gap: 1.1rem; align-content: start; }

h2 {
  display: flex;
  justify-content: space-between;
  margin: 0 0 0.3rem;
  padding: 0 0.6rem 0.35rem;
  border-bottom: 2px solid var(--tone);
  font: 700 0.75rem var(--font-sans);
  letter-spacing: 0.06em;
  text-transform: uppercase;
  color: var(--tone);
}

p { margin: 0.6rem; font-size: 0.85rem; }

.entry {
  display: grid;
  grid-template-columns: auto minmax(0, 1fr) auto;
  column-gap: 0.65rem;
  align-items: center;
  padding: 0.45rem 0.6rem;
  border-radius: var(--radius);
  color: inherit;
  text-decoration: none;
  line-height: 1.35;
}

.entry:hover { background: color-mix(in srgb, var(--tone) 7%, transparent); }
.entry[aria-current] { background: var(--card); box-shadow: inset 0 0 0 1.5px var(--tone); }
.entry strong { font-weight: 600; }
.entry small { grid-column: 2 / -1; font-size: 0.76rem; color: var(--muted-foreground); }

.sound {
  grid-row: span 2;
  display: grid;
  place-items: center;
  width: 2rem;
  height: 2rem;
  border-radius: 50%;
  color: var(--tone);
  background: color-mix(in srgb, var(--tone) 13%, transparent);
}

.progress { display: flex; gap: 0.2rem; align-items: center; font-size: 0.72rem; color: var(--muted-foreground); }
.due { color: var(--ochre); font-weight: 600; }
