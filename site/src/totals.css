.totals { display: flex; gap: 2.75rem; margin: 0; }
.totals > div { position: relative; display: flex; flex-direction: column-reverse; text-align: center; }
dt { font-size: 0.8rem; color: var(--muted-foreground); white-space: nowrap; }
dd { margin: 0; font: 600 1.9rem/1.1 var(--font-sans); color: var(--tone, inherit); }

.part::before {
  content: "+";
  position: absolute;
  inset: 0.1rem auto auto -1.75rem;
  font-size: 1.2rem;
  color: var(--muted-foreground);
}

.part:nth-child(2)::before { content: "="; }

@media (max-width: 30rem) {
  .totals { gap: 2rem; }
  .part::before { left: -1.35rem; }
}
