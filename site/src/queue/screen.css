.queue {
  display: grid;
  grid-template-columns: 14.5rem minmax(0, 1fr);
  gap: 1.25rem;
  align-items: start;
  width: 100%;
  max-width: 100rem;
  margin-inline: auto;
  padding: 1rem 1.25rem 2rem 0.75rem;
}

aside { display: grid; gap: 2px; max-height: calc(100dvh - 5.5rem); overflow-y: auto; }

aside h2 { margin: 0; padding: 0.7rem 0.6rem 0.3rem; }

.claimant {
  display: flex;
  gap: 0.6rem;
  justify-content: start;
  align-items: center;
  padding: 0.45rem 0.6rem;
  border-radius: var(--radius);
  text-align: start;
}

.claimant span { display: grid; min-width: 0; line-height: 1.3; overflow-wrap: anywhere; }
.claimant small { color: var(--muted-foreground); }
.claimant b { color: var(--found); white-space: nowrap; }
.claimant:hover { background: var(--card); }
.claimant[aria-current] { background: var(--card); box-shadow: inset 0 0 0 1.5px var(--primary); }

.case { display: grid; gap: 0.85rem; }

.case > header {
  display: flex;
  flex-wrap: wrap;
  gap: 0.5rem 1rem;
  justify-content: space-between;
  align-items: center;
  min-height: 2.5rem;
  scroll-margin-top: 5rem;
}

h1 { margin: 0; font-size: 1.75rem; overflow-wrap: anywhere; }

.pager { display: flex; gap: 0.75rem; align-items: center; font-variant-numeric: tabular-nums; }

.sheet { display: grid; grid-template-columns: minmax(0, 1fr); gap: 0.85rem; }

.sheet:not(.alone) {
  grid-template: auto 1fr / minmax(0, 1fr) 21rem;
  align-items: start;
  animation: arrive 0.35s ease-out;
}

.evidence, .verdict { display: grid; grid-template-columns: minmax(0, 1fr); gap: 0.85rem; }

.verdict { grid-area: 1 / 2 / span 2; }

@keyframes arrive { from { opacity: 0; translate: 0 0.6rem; } }

@media (prefers-reduced-motion) { .sheet:not(.alone) { animation: none; } }

@media (width < 58rem) {
  .sheet:not(.alone) { grid-template: none / minmax(0, 1fr); }
  .verdict { grid-area: auto; }
}

.cards { display: grid; grid-template-columns: repeat(auto-fit, minmax(16rem, 1fr)); gap: 0.85rem; }

/* In a narrow window, the claims are one row that scrolls sideways. */
@media (width < 75rem) {
  .queue { grid-template-columns: minmax(0, 1fr); gap: 0.75rem; padding: 0.75rem 0.75rem 2rem; }
  aside { display: flex; align-items: center; overflow-x: auto; white-space: nowrap; }
  aside > * { flex: none; }
}
