.help { width: 38rem; max-width: calc(100vw - 1.5rem); }
