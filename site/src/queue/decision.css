.buttons { display: grid; grid-template-columns: 1fr 1fr; gap: 0.6rem; }

.buttons button { min-height: 2.75rem; font-size: 1rem; }

.rivals { display: grid; grid-template-columns: auto 1fr; gap: 0.5rem; color: var(--found); font-size: 0.88rem; }

/* A long exchange doesn't push the buttons out of the window. */
@media (width >= 58rem) { section { position: sticky; bottom: 0.5rem; } }
