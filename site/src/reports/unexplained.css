.nothing-logged {
  display: flex;
  flex-wrap: wrap;
  gap: 0.5rem 1.25rem;
  padding: 1.5rem;
  border-radius: var(--radius);
  background: color-mix(in srgb, var(--ochre) 8%, transparent);
}

.nothing-logged div { flex: 1 1 18rem; }
.nothing-logged h3 { font: 700 1.25rem var(--font-heading); }
.nothing-logged p { margin: 0.4rem 0 0.8rem; }
.emblem { font-size: 2.5rem; line-height: 1; color: var(--ochre); }
.also-heard { margin-top: 1.5rem; }
.also-heard h3 { margin-bottom: 0.5rem; }
