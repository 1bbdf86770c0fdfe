.drawings {
  display: grid;
  grid-template: auto 1fr / minmax(0, 3.8fr) minmax(0, 1fr);
  gap: 1rem;
}

.plan { grid-row: span 2 }

/* The zoom buttons go beside the caption, where they can't cover a mark. */
.plan :global(.zoomable-buttons) { inset: -1.875rem 0 auto auto }

@media print {
  .drawings { grid-template-columns: 70% 19%; justify-content: space-between }
  .plan :global(.zoomable-buttons) { display: none }

  /* The whole plan is printed, however she has zoomed. That has to beat an inline style. */
  .plan :global(.zoomable-picture) { scale: none !important; translate: none !important; transition: none !important }
}

@media screen and (width < 44rem) {
  .drawings { grid-template: none / minmax(0, 2fr) minmax(0, 3fr) }
  .plan { grid-area: auto / span 2 }
}

figure { margin: 0 }

figcaption {
  margin: 0 0 0.375rem;
  color: var(--muted-foreground);
  font-size: 0.6875rem;
  font-weight: 600;
  letter-spacing: 0.08em;
  text-transform: uppercase;
}
