.sides { display: grid; grid-template-columns: repeat(3, minmax(0, 1fr)); gap: 0.375rem }
.side { display: grid; align-content: start }
label { gap: 0.125rem; font-size: 0.8125rem }
label input { width: 100%; min-width: 0; font-size: 1rem; font-weight: 600; font-variant-numeric: tabular-nums }
.mistake { line-height: 1.25 }
