/* The stripes only show where the camera sees past the paper. */
.viewfinder {
  display: block;
  width: 100%;
  height: auto;
  border-radius: 2px;
  background: repeating-linear-gradient(-45deg, #fbe3e0 0 4px, #d8483c 4px 7px);
  print-color-adjust: exact;
}

.seen-paper { fill: currentColor; stroke: currentColor; stroke-width: 1.2; color: var(--paper) }
.unlit { color: color-mix(in srgb, var(--paper), black 18%) }

.on-left { --jacket: #33506e; --skin: #8f5d3f; --hair: #1e1917; --trousers: #2f3338 }
.on-right { --jacket: #c9a24a; --skin: #efc4a5; --hair: #9a5a2c; --trousers: #3d3a36 }

.hair { fill: var(--hair) }
.skin { fill: var(--skin) }
.jacket { fill: var(--jacket) }
.trousers { fill: var(--trousers) }
.shoes { fill: #231f1c }
.shirt { fill: #fbf7ef }
.shade { fill: rgb(0 0 0 / 14%) }
.seam { fill: none; stroke: rgb(0 0 0 / 25%); stroke-width: 0.5 }
.features { stroke: #231f1c; stroke-width: 1.3; stroke-linecap: round }
