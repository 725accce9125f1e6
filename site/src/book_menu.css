.sample {
  margin: -0.5rem 0 -0.25rem;
  padding: 0.3rem 0.8rem;
  border-radius: var(--radius);
  font-size: 0.85rem;
  background: color-mix(in srgb, goldenrod 17%, transparent);
}

/* This stays on the screen, since a save can fail while she's far down the page. */
.unsaved {
  position: fixed;
  inset: auto 0.75rem 0.75rem;
  z-index: 10;
  margin: 0;
  background: color-mix(in srgb, red 12%, var(--card));
  box-shadow: 0 2px 12px rgb(0 0 0 / 0.25);
}
