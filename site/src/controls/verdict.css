section {
  display: flex;
  flex-wrap: wrap;
  align-items: center;
  gap: 0.5rem 1rem;
  padding: 0.75rem 1rem;
  border-radius: var(--radius);
  outline: none;
  background: var(--card);
  box-shadow: var(--lift);
}

.verdict-ready { background: var(--success-soft) }
.verdict-conflict { background: var(--destructive-soft); box-shadow: 0 0 0 1.5px var(--destructive) }

p { flex: 1 1 16rem; margin: 0 }
strong { display: block }

@media print {
  section { display: none }
}
