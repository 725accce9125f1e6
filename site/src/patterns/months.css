.months { gap: 0.4rem; }
.figures { max-height: 20rem; scroll-padding-block: 3rem; }
.figures :global(table) { table-layout: auto; width: 100% !important; min-width: 0 !important; }
.figures :global(:is(th, td, col)) { width: auto !important; }
.figures :global(tr:has([aria-current])) { --row-background: color-mix(in srgb, var(--slate) 12%, var(--card)); }
.figures :global(tbody tr:last-child) { position: sticky; bottom: 0; box-shadow: 0 -1px var(--border); font-weight: 600; background: var(--row-background); }
button { color: var(--primary-text); text-align: start; text-decoration: underline; white-space: normal; }

/* A card for each month would bury the rest of the screen, so the table is narrowed to fit. */
@media (max-width: 36rem) {
  .figures :global(:is(th, td)) { padding-inline: 0.15rem; white-space: normal; overflow-wrap: normal; }
  .figures :global(th), .figures :global(th *) { font-size: 0.68rem; white-space: normal; }
  .figures :global(td) { font-size: 0.8rem; }
}
