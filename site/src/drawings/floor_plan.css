.floor-plan { display: block; width: 100%; height: auto; font-variant-numeric: tabular-nums }
.floor-kit * { vector-effect: non-scaling-stroke }

.walls { fill: var(--wall) }
.floor { fill: var(--floor) }
.wall-label { fill: var(--foreground); font-size: 14px; text-anchor: middle }
.centre-line { stroke: var(--input); stroke-dasharray: 12 4 2 4 }

.paper { fill: var(--paper); stroke: var(--foreground) }
.sweep { fill: var(--paper); opacity: 0.45 }
.field-of-view { fill: var(--view); stroke: var(--primary-text); stroke-width: 1.25; stroke-linejoin: round }
.standing-space { fill: var(--success-soft); stroke: var(--success); stroke-dasharray: 4 3 }
.wrong { fill: var(--wrong); stroke: var(--destructive) }

/* The extra height is for the second row of labels. */
@media screen and (width < 36rem) {
  .floor-plan { aspect-ratio: 660 / 582 }
  .wall-label { font-size: 28px; translate: var(--phone-shift, 0) 3px }
}
