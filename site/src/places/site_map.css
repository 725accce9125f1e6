.site-map { margin: 0; }
svg { display: block; width: 100%; max-width: 42rem; margin-inline: auto; }
figcaption { margin-top: 0.5rem; font-size: 0.85rem; color: var(--muted-foreground); }
.heard { stroke: var(--gum); stroke-linecap: round; opacity: 0.75; }
.halo { fill: var(--ochre); fill-opacity: 0.15; stroke: var(--ochre); }
.work { fill: var(--slate); stroke: var(--paper); }
text { font-size: 7.5px; text-anchor: middle; fill: var(--slate); stroke: var(--paper); stroke-width: 2.5; paint-order: stroke; }
.resident { fill: var(--foreground); font-weight: 600; }
