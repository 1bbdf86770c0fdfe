.tape, .floor-tape { fill: var(--tape); stroke: var(--on-tape); stroke-width: 0.75 }
.tick { stroke: var(--on-tape); stroke-width: 0.75 }
.tape-number { fill: var(--on-tape); font-size: 11px; text-anchor: end }

.mark line { stroke: var(--muted-foreground); stroke-dasharray: 1.5 3 }
.leader, .phone-leader { fill: none; stroke: var(--foreground); stroke-width: 1.25 }
.phone-leader { display: none }
.reading { fill: var(--foreground); font-size: 16px; font-weight: 700; text-anchor: middle }
.place { fill: var(--muted-foreground); font-size: 13px; text-anchor: middle }

@media screen and (width < 36rem) {
  .tape { transform-box: fill-box; scale: 1 1.8 }
  .tape-number, .reading, .place { font-size: 28px }
  .tape-number { translate: 0 12px }

  .leader, .crowded { display: none }
  .phone-leader { display: inline }
  .mark-label { translate: var(--phone-shift) }
  .reading { translate: 0 9px }
  .place { translate: 0 24px }
}
