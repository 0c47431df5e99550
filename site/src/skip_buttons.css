.skip-button { justify-self: start }
