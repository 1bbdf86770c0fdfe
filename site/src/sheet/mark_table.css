.marks { --row-background: white; margin: 0; padding: 0; border: 1px solid black; border-radius: 0; background: white }
.marks :global(table) { width: 100%; min-width: 0 }

.marks :global(:is(th, td)) {
  height: auto;
  padding: 0.3rem 0.5rem;
  border: 0;
  background: white;
  box-shadow: none;
  color: black;
}

.marks :global(th) { color: #555; font-size: 0.6875rem; font-weight: 400 }
.marks :global(td) { border-top: 1px solid black }
.marks :global(:is(th, td):not(:first-child)) { border-inline-start: 1px solid black }
.marks :global(td.mark-name) { font-weight: 600 }
.marks :global(td.from-wall) { font-size: 1.2rem; font-weight: 700 }
.marks :global(td.instruction) { white-space: normal }

@container (width < 30rem) {
  .marks :global(:is(th, td):nth-child(3)) { display: none }
  .marks :global(td.mark-name), .marks :global(td.instruction) { min-width: 0; font-size: 0.75rem }
}
