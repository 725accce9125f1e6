.face { fill: var(--paper); stroke: var(--stone); }
.tick { stroke: var(--stone); }
.ring { fill: none; stroke: var(--stone); stroke-opacity: 0.28; }
text { fill: var(--stone); text-anchor: middle; dominant-baseline: central; font-size: 10px; }
.cardinal { fill: var(--foreground); font-size: 14px; font-weight: 700; }
.range { font-size: 9px; }
.house { fill: var(--foreground); stroke: var(--paper); stroke-width: 2; stroke-linejoin: round; }
