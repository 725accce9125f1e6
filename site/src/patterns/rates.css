.share { display: flex; gap: 0.75rem; align-items: center; }
.share b { min-width: 2.6rem; text-align: end; }
.track { flex: 1; min-width: 4rem; height: 0.7rem; border-radius: 0.2rem; overflow: hidden; background: var(--muted); }
.track span { display: block; height: 100%; background: var(--gum); }
.account { margin: 0; font-size: 0.88rem; }

/* The set widths don't fit here, and the rows aren't yet cards, so the columns share the room. */
@media (48rem < width <= 75rem) {
  .rates :global(table) { table-layout: auto; width: 100% !important; min-width: 0 !important; }
  .rates :global(:is(th, td, col)) { width: auto !important; }
  .rates :global(th *) { white-space: normal; text-align: inherit; line-height: 1.1; }
  .rates :global(td:first-child) { overflow-wrap: anywhere; }
}
