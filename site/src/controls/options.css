.options { display: grid; grid-template-columns: repeat(3, minmax(0, 1fr)); gap: 0.375rem }

@media (width < 32rem) {
  .options { grid-template-columns: repeat(2, minmax(0, 1fr)) }
}

/* There's room for two complaints, so that the tiles seldom move as complaints come and go. */
.option {
  display: flex;
  flex-direction: column;
  align-items: stretch;
  justify-content: start;
  gap: 0;
  min-height: 3.7rem;
  padding: 0.25rem 0.5rem;
  border: 1px solid var(--input);
  border-radius: var(--radius);
  background: var(--card);
  color: var(--muted-foreground);
  font-size: 0.72rem;
  line-height: 1.3;
  text-align: start;
  white-space: normal;
}

.option:hover { border-color: var(--foreground) }

strong {
  display: flex;
  align-items: center;
  justify-content: space-between;
  color: var(--foreground);
  font-size: 0.8125rem;
  line-height: 1.45;
}

.suggested { border: 1px dashed var(--foreground) }
em { color: var(--primary-text); font-style: normal; font-weight: 600 }

.unavailable {
  border-color: var(--border);
  background: repeating-linear-gradient(-45deg, transparent 0 5px, var(--secondary) 5px 7px);
}

.unavailable strong { color: var(--muted-foreground); font-weight: 400 }
.complaint { color: var(--destructive) }

.option[aria-pressed="true"] { border-color: var(--on-tape); background: var(--tape); color: var(--on-tape) }
.option[aria-pressed="true"] strong { color: inherit; font-weight: 700 }

.unavailable[aria-pressed="true"] {
  border-color: var(--destructive);
  box-shadow: inset 0 0 0 1px var(--destructive);
  background: var(--destructive-soft);
  color: var(--destructive);
}
