.sample {
  margin: -0.5rem 0 -0.25rem;
  padding: 0.3rem 0.8rem;
  border-radius: var(--radius);
  font-size: 0.85rem;
  background: color-mix(in srgb, goldenrod 17%, transparent);
}
