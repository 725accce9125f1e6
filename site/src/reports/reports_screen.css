@media (min-width: 56rem) {
  .reports { display: grid; grid-template-columns: 20.5rem minmax(0, 1fr); gap: 1.5rem; align-items: start; }
  .list-side { position: sticky; top: 4.5rem; max-height: calc(100dvh - 5.5rem); overflow-y: auto; }
}

@media not (min-width: 56rem) {
  .has-choice .list-side, .reports:not(.has-choice) .case-side { display: none; }
  .masthead:has(~ .has-choice) hgroup { display: none; }
}
