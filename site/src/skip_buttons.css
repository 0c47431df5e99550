.skip-button { justify-self: start }
.undo-button { border: 1px solid var(--input); background: var(--card) }
