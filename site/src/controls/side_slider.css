input { width: 100%; min-width: 0; margin: 0.25rem 0; accent-color: var(--foreground) }
