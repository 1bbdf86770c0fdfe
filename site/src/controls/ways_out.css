ul {
  display: grid;
  grid-template-columns: repeat(auto-fit, minmax(min(18rem, 100%), 1fr));
  gap: 0.375rem;
  width: 100%;
  margin: 0;
  padding: 0;
  list-style: none;
}

ul:not(:has(li)) { display: none }
li { display: grid; margin: 0 }

.offer {
  justify-content: start;
  width: 100%;
  height: auto;
  padding-block: 0.375rem;
  border: 1px solid var(--input);
  background: var(--card);
  text-align: start;
  white-space: normal;
}

.offer:hover { background: var(--tape); color: var(--on-tape) }

.advice { width: 100%; margin: 0 }
.open-kit { width: fit-content }
