.timeline { display: block; width: calc(100% - 2.5rem); margin: 0.4rem 1.25rem 0; overflow: visible; }
line { stroke: var(--border); }
text { font-size: 11px; text-anchor: middle; fill: var(--muted-foreground); }
.window rect { fill: goldenrod; fill-opacity: 0.2; stroke: goldenrod; }
.window text { fill: var(--foreground); font-weight: 600; }
.run rect { fill: var(--mark); fill-opacity: 0.45; }
.run.studied rect { fill-opacity: 1; }
.run text { fill: var(--mark); font-weight: 700; }
