.masthead {
  display: flex;
  flex-wrap: wrap;
  align-items: center;
  justify-content: space-between;
  gap: 0.5rem 1rem;
  padding: 0.625rem 1rem;
  border-bottom: 3px solid var(--tape);
}

h1 { margin: 0; font-size: 1.2rem }
hgroup p { margin: 0; font-size: 0.8125rem }

main { display: grid; grid-template-columns: minmax(0, 1fr) }

.controls { display: grid; align-content: start; gap: 0.375rem; padding: 0.375rem 1rem 0.75rem }

.controls :global(section > header) {
  display: flex;
  align-items: center;
  justify-content: space-between;
  min-height: 1.875rem;
}

.controls :global(h2) { margin: 0; font-size: 0.75rem; letter-spacing: 0.08em; text-transform: uppercase }

.desk {
  display: grid;
  grid-template-columns: minmax(0, 60rem);
  align-content: start;
  justify-content: center;
  gap: 1rem;
  padding: 1rem;
  background: var(--desk);
}

.board { padding: 0.875rem 1rem; border-radius: var(--radius); background: var(--card); box-shadow: var(--lift) }

.to-plan { position: sticky; bottom: 0.75rem; justify-self: center; margin-top: 0.5rem; box-shadow: var(--lift) }

/* On a wide screen each half scrolls by itself, so the plan stays in sight while she chooses. */
@media screen and (width >= 68rem) {
  .app { display: grid; grid-template-rows: auto minmax(0, 1fr); height: 100dvh }
  main { grid-template-columns: 33rem minmax(0, 1fr) }
  main > div { position: relative; overflow-y: auto }
  .to-plan { display: none }
}

/* The printout is the drawings and the sheet, on one page. */
@media print {
  .masthead, .controls { display: none }
  .desk { display: block; padding: 0; background: none }
  .board { padding: 0; box-shadow: none; print-color-adjust: exact }
}
