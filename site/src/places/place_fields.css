.placing { display: grid; grid-template-columns: repeat(auto-fit, minmax(15rem, 1fr)); gap: 1.25rem; align-items: center; }
.picker { width: 100%; cursor: crosshair; user-select: none; }
.pin { fill: var(--ochre); stroke: var(--card); stroke-width: 3; }
