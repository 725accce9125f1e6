section.sheet-of-paper { border-top: 4px solid var(--tone); gap: 0.5rem; }
h2 { color: var(--tone); }
li { flex-wrap: wrap; }
li > div { flex: 1 1 14rem; }
.reporters { display: flex; flex: 0 1 auto; max-width: none; flex-wrap: wrap; gap: 0.3rem; margin: 0; }

.reporters a {
  padding: 0.15rem 0.6rem;
  border-radius: 1rem;
  font-size: 0.8rem;
  color: var(--tone);
  background: color-mix(in srgb, var(--tone) 11%, transparent);
}

.reporters a:not(:hover) { text-decoration: none; }
