.legs, .knees, .arms { fill: none; stroke-linecap: round; stroke-linejoin: round }
.legs { stroke: var(--muted-foreground); stroke-width: 2.5 }
.knees { stroke: var(--trousers); stroke-width: 14 }
.arms { stroke: var(--photographer); stroke-width: 7 }

.footprint { fill: none; stroke: var(--input); stroke-dasharray: 2 3; vector-effect: non-scaling-stroke }
.footprint.wrong { fill: var(--wrong); stroke: var(--destructive) }

.stool { fill: var(--card); stroke: var(--muted-foreground) }
.sitter-body { fill: var(--jacket) }
.photographer-body { fill: var(--photographer) }
.face { fill: var(--skin) }
.hair { fill: var(--hair) }
.camera { fill: var(--foreground) }
