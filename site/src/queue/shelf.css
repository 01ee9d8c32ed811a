.shelf { gap: 0.5rem; }

.heap {
  display: grid;
  grid-template-columns: 12.5rem minmax(0, 1fr);
  gap: 0.3rem 0.75rem;
  align-items: center;
  padding-top: 0.5rem;
  border-top: 1px solid var(--border);
}

p { display: flex; gap: 0.6rem; align-items: center; font-size: 0.85rem; line-height: 1.25; }

b { flex: none; min-width: 2.2rem; font: 700 1.2rem var(--font-heading); text-align: end; }

.things { display: flex; flex-wrap: wrap; }
.things button { margin: 2px 0.4rem 2px 0; }
.things button[aria-pressed="true"] { background: var(--manila); box-shadow: inset 0 0 0 1.5px var(--found); }

.heap:has(ul) { align-items: start; }
.things ul { margin: 0; padding: 0; list-style: none; font-size: 0.85rem; }

.lister[aria-pressed="true"] { background: var(--manila); }

.ruled-out { display: flex; opacity: 0.6; }
.ruled-out:hover { opacity: 1; scale: 1.6; }

@media (width < 40rem) { .heap { grid-template-columns: minmax(0, 1fr); } }
