.pair-form { width: 30rem; max-width: calc(100vw - 1.5rem); overflow-wrap: anywhere; }

form { gap: 0.75rem; }

h2, p { margin: 0; }

form .muted { font-size: 0.85rem; }

.by-hand { gap: 0.5rem; border-color: var(--found); }
.by-hand h2 { display: flex; gap: 0.5rem; align-items: center; }
.by-hand .row { --gap: 0.35rem; }
