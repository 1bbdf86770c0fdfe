.sheet {
  container-type: inline-size;
  padding: clamp(0.75rem, 3vw, 2rem);
  background: white;
  box-shadow: var(--lift);
  color: black;
  font-variant-numeric: tabular-nums;
}

header {
  display: flex;
  flex-wrap: wrap;
  align-items: center;
  justify-content: space-between;
  gap: 1rem;
  padding-bottom: 0.625rem;
  border-bottom: 3px solid black;
}

h2, h3, hgroup p, .stamp { margin: 0; color: inherit; letter-spacing: 0.06em; text-transform: uppercase }
h2 { font-size: 1.5rem; font-weight: 800; white-space: nowrap }
h3 { margin: 1rem 0 0.3rem; font-size: 0.75rem }
hgroup p { font-size: 0.75rem }

.stamp { padding: 0.25rem 0.75rem; border: 4px double; font-weight: 800; rotate: -3deg; text-align: center }
.sheet-draft .stamp { color: #666 }
.sheet-ready .stamp { color: var(--success) }
.sheet-conflict .stamp { color: var(--destructive) }

label {
  display: flex;
  align-items: baseline;
  gap: 0.5rem;
  margin-top: 0.625rem;
  font-size: 0.75rem;
  font-weight: 600;
  letter-spacing: 0.06em;
  text-transform: uppercase;
}

input {
  flex: 1;
  min-width: 0;
  border: 0;
  border-bottom: 1px dotted black;
  border-radius: 0;
  background: none;
  box-shadow: none;
  font-size: 1rem;
}

/* Neighbouring boxes overlap by a pixel, so that they share one rule. */
dl { display: flex; flex-wrap: wrap; gap: 0; margin: 0 1px 0 0 }
dl > div { flex: 1 1 0; margin: 0 -1px -1px 0; padding: 0.25rem 0.5rem; border: 1px solid black }
dt { color: #555; font-size: 0.6875rem; font-weight: 400 }
dd { margin: 0; font-weight: 600 }
dd small { display: block; color: #555; font-size: 0.6875rem; font-style: italic; font-weight: 400 }

.absent { margin: 0.375rem 0 0; font-weight: 600 }
.allowances { margin: 0.625rem 0 0; color: #555; font-size: 0.6875rem }

@container (width < 34rem) {
  dl > div { flex-basis: 50% }
}

@media print {
  .sheet { padding: 0.5rem 2px 0; box-shadow: none }
  input::placeholder { color: transparent }
}
