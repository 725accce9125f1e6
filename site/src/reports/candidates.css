.candidates { display: grid; grid-template-columns: minmax(0, 1fr); gap: 0.7rem; }
h4 { margin: 0; font: 600 1rem/1.3 var(--font-sans); }
.divider { margin-top: 0.5rem; font-size: 0.85rem; color: var(--muted-foreground); }

.candidate {
  display: grid;
  gap: 0.6rem;
  padding: 0.8rem 0.9rem;
  border: 1px solid var(--border);
  border-radius: var(--radius);
}

header { display: grid; grid-template-columns: auto minmax(0, 1fr) auto; gap: 0.7rem; align-items: center; }
small { display: block; font-size: 0.76rem; color: var(--muted-foreground); }

.rank {
  display: grid;
  place-items: center;
  width: 1.8rem;
  height: 1.8rem;
  border-radius: 50%;
  font-weight: 700;
  color: var(--card);
  background: var(--mark, var(--slate));
}

.score { margin: 0; text-align: end; line-height: 1.1; }
.score b { font-size: 1.4rem; color: var(--mark); }

.working {
  display: grid;
  grid-template-columns: auto minmax(0, 1fr) auto;
  gap: 0.15rem 0.7rem;
  margin: 0;
  font-size: 0.82rem;
}

dt { color: var(--muted-foreground); font-size: inherit; }
dd { margin: 0; }
.points { text-align: end; font-variant-numeric: tabular-nums; font-weight: 600; }
.lost { color: var(--sky); }

.mark-confirmed { border-color: var(--gum); background: color-mix(in srgb, var(--gum) 6%, transparent); }
.mark-rejected h4 { text-decoration: line-through; color: var(--muted-foreground); }
.verdict { font-size: 0.85rem; color: var(--mark); }
.shared { display: flex; gap: 0.4rem; align-items: center; margin: 0; font-size: 0.82rem; color: var(--gum); }
footer { outline: none; }
.studied { border-color: var(--mark); box-shadow: 0 0 0 1px var(--mark); }
