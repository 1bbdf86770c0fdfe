.toolbar { gap: 0.375rem }

/* On a phone the last buttons keep just their icons, so that the toolbar stays on one row. */
@media (width < 36rem) {
  .toolbar { flex: 1; justify-content: space-between; gap: 0 }
  button { padding-inline: 0.5rem; font-size: 0.8125rem }
  span { position: absolute; width: 1px; height: 1px; overflow: hidden; clip-path: inset(50%) }
}
