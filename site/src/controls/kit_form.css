.toggle {
  display: flex;
  align-items: center;
  gap: 0.25rem;
  min-height: 1.875rem;
  color: var(--primary-text);
  font: inherit;
  letter-spacing: inherit;
  text-transform: inherit;
}

.shelves {
  display: grid;
  gap: 0.625rem;
  padding: 0.625rem;
  border: 1px solid var(--input);
  border-radius: var(--radius);
}

fieldset { display: grid; gap: 0.375rem; min-width: 0; margin: 0; padding: 0; border: 0 }
legend { margin-bottom: 0.25rem; padding: 0; font-size: 0.8125rem }

.cameras { grid-template-columns: repeat(2, minmax(0, 1fr)) }
.cameras button { width: 100%; padding-inline: 0.25rem; font-size: 0.8125rem }
.cameras [aria-pressed="true"] { border-color: var(--on-tape); background: var(--tape); color: var(--on-tape) }

ul { display: flex; flex-wrap: wrap; gap: 0.375rem; margin: 0; padding: 0; outline: none; list-style: none }

li {
  display: flex;
  align-items: center;
  margin: 0;
  padding-inline-start: 0.5rem;
  border-radius: var(--radius);
  background: var(--secondary);
  font-size: 0.8125rem;
}

form { display: grid; grid-template-columns: minmax(0, 1fr) auto; gap: 0.375rem; max-width: none }
input { width: 100%; min-width: 0; font-size: 1rem }
.mistake { line-height: 1.25 }
