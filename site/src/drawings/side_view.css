.side-view { display: block; width: 100%; height: auto; max-height: 6.5rem }
.side-view svg { overflow: hidden }

.outline, .view, .cramped { vector-effect: non-scaling-stroke }
.outline { fill: var(--floor); stroke: var(--wall); stroke-width: 2 }
.view { fill: var(--view); stroke: var(--primary-text) }
.too-high, .cramped { fill: var(--wrong); stroke: var(--destructive) }
.hanging-paper { fill: none; stroke: var(--paper); stroke-width: 9 }

.sitter-figure { color: var(--jacket) }
.photographer-figure { color: var(--photographer); fill: var(--foreground) }
circle { fill: currentColor }
circle + path { fill: none; stroke: currentColor; stroke-width: 17; stroke-linecap: round; stroke-linejoin: round }
