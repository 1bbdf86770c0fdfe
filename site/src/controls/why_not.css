.why-not { display: flex; flex-direction: column; gap: 0.625rem; width: 50rem; max-width: calc(100vw - 1rem) }
.why-not > :global(*) { flex: none; margin: 0 }

header { display: flex; align-items: center; justify-content: space-between; gap: 1rem }
h2, p { margin: 0 }
h3 { font-size: 1em }
