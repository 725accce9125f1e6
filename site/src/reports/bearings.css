.bearings { margin: 0; }
svg { display: block; width: 100%; max-width: 26rem; margin-inline: auto; }

/* The caption keeps its height, so that nothing jumps as the pointer crosses the candidates. */
figcaption { min-height: 4.5em; margin-top: 0.4rem; font-size: 0.85rem; line-height: 1.5; color: var(--muted-foreground); }

.path { stroke: var(--mark); stroke-width: 1.25; stroke-dasharray: 3 4; }
.path.studied { stroke-width: 3; stroke-dasharray: none; }
.dot { fill: var(--mark); stroke: var(--paper); stroke-width: 2; }
text { fill: var(--card); font-size: 13px; font-weight: 700; text-anchor: middle; dominant-baseline: central; cursor: default; }
.mark-rejected .dot { fill: var(--paper); stroke: var(--mark); stroke-width: 1; }
.mark-rejected text { fill: var(--mark); text-decoration: line-through; }
.ripple { fill: none; stroke: var(--mark); stroke-width: 1.5; opacity: 0.55; }
.ripple:nth-child(2) { opacity: 0.32; }
.ripple:nth-child(3) { opacity: 0.15; }
.wind path { fill: none; stroke: var(--sky); stroke-width: 1.5; stroke-linecap: round; opacity: 0.55; }

@media (prefers-reduced-motion: no-preference) {
  .wind path { animation: blow 1.2s ease-out; }
}

@keyframes blow {
  from { translate: 0 -18px; }
}
