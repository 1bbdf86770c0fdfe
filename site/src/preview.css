.preview {
  padding: 0.875rem 1rem 0.5rem;
  border-radius: var(--radius);
  background: var(--card);
  box-shadow: var(--lift);
}

figure { margin: 0 }

figcaption {
  margin: 0 0 0.375rem;
  color: var(--muted-foreground);
  font-size: 0.6875rem;
  font-weight: 600;
  letter-spacing: 0.08em;
  text-transform: uppercase;
}
