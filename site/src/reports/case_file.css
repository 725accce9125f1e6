.case { container-type: inline-size; border-top: 4px solid var(--tone); }
header { display: grid; grid-template-columns: minmax(0, 1fr); gap: 0.35rem; }
header > * { margin: 0; }
h2 { font: 700 1.8rem/1.2 var(--font-heading); }

.standing {
  padding: 0.1rem 0.6rem;
  border-radius: 1rem;
  font-size: 0.8rem;
  font-weight: 600;
  color: var(--card);
  background: var(--tone);
}

.facts { display: flex; flex-wrap: wrap; gap: 0.2rem 1.25rem; color: var(--muted-foreground); }
.facts span, .back { display: inline-flex; gap: 0.35rem; align-items: center; }

blockquote {
  padding: 0.2rem 0 0;
  border: 0;
  font: italic 1.15rem/1.45 var(--font-heading);
  color: inherit;
  white-space: pre-line;
}

.parts { position: relative; }
.next-step { margin: 0.6rem 0 0; font-size: 0.88rem; font-weight: 600; color: var(--tone); }

.evidence { display: grid; grid-template-columns: minmax(0, 1fr); gap: 1.75rem; align-items: start; }

@container (min-width: 44rem) {
  .evidence { grid-template-columns: minmax(0, 5fr) minmax(0, 6fr); }
  .next-step { position: absolute; inset: 0 0 auto auto; }
  .drawings { position: sticky; top: 4.5rem; }
}

@media (min-width: 56rem) {
  .back { display: none; }
}
