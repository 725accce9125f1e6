textarea { field-sizing: fixed; font: 0.85rem/1.5 ui-monospace, monospace; }
.outcome { margin: 0; font-weight: 600; }
.problems { margin: 0; font-size: 0.85rem; color: var(--ochre); }
.earlier { margin: 0; }
.joined { display: block; }
