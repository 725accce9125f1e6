.choosing { display: grid; grid-template-columns: minmax(0, 1fr); gap: 1.25rem; }

@media (min-width: 64rem) {
  .choosing { grid-template-columns: minmax(0, 2fr) minmax(0, 3fr); align-items: start; }
}
