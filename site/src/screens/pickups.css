.notices {
  display: grid;
  grid-template-columns: repeat(auto-fill, minmax(min(24rem, 100%), 1fr));
  gap: 1.25rem;
  outline: none;
}

.notice {
  display: grid;
  grid-template-rows: 1fr auto;
  overflow: hidden;
  border: 1px solid var(--border);
  border-top: 6px solid var(--primary);
  border-radius: var(--radius);
  background: var(--card);
}

.letter { display: grid; gap: 0.6rem; align-content: start; padding: 1.1rem 1.25rem; overflow-wrap: anywhere; }
.letter header { display: flex; justify-content: space-between; }
.letter h2 { margin: 0; font-size: 1.7rem; }
.letter > p { margin: 0; font: 1.05rem/1.4 var(--font-heading); }
.letter > p:last-child { color: var(--muted-foreground); font: 0.8rem var(--font-sans); }

.stub {
  --gap: 0.4rem;
  padding: 0.75rem 1.25rem 1rem;
  border-top: 2px dashed var(--manila-edge);
  background: color-mix(in srgb, var(--manila) 45%, transparent);
}

.stub button { flex: 1 0 auto; }
.stub p { margin: 0 0 0.5rem; font-size: 0.85rem; overflow-wrap: anywhere; }

.reason { margin: 0; font-size: 0.85rem; overflow-wrap: anywhere; }

@media (width < 30rem) { .stub button { flex-basis: 40%; } }

.print-buttons { justify-content: end; }

@media print { .print-buttons, .stub, .reason { display: none; } }
