.drawings {
  display: grid;
  grid-template: auto 1fr / minmax(0, 4.6fr) minmax(0, 1fr);
  gap: 1rem;
}

.plan { grid-row: span 2 }

@media screen and (width < 44rem) {
  .drawings { grid-template: none / minmax(0, 2fr) minmax(0, 3fr) }
  .plan { grid-area: auto / span 2 }
}

figure { margin: 0 }

figcaption {
  margin: 0 0 0.375rem;
  color: var(--muted-foreground);
  font-size: 0.6875rem;
  font-weight: 600;
  letter-spacing: 0.08em;
  text-transform: uppercase;
}
