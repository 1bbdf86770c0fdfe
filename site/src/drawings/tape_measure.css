.tape, .floor-tape { fill: var(--tape); stroke: var(--on-tape); stroke-width: 0.75 }
.tick { stroke: var(--on-tape); stroke-width: 0.75 }
.tape-number { fill: var(--on-tape); font-size: 11px; text-anchor: end }

.mark line { stroke: var(--muted-foreground); stroke-dasharray: 1.5 3 }
.leader { fill: none; stroke: var(--foreground); stroke-width: 1.25 }
.reading { fill: var(--foreground); font-size: 16px; font-weight: 700; text-anchor: middle }
.place { fill: var(--muted-foreground); font-size: 13px; text-anchor: middle }
