.secret {
  display: grid;
  gap: 0.2rem;
  padding: 0.6rem 0.75rem;
  border: 1.5px dashed var(--manila-edge);
  border-radius: var(--radius);
  background: color-mix(in srgb, var(--manila) 45%, transparent);
}

.eyebrow, .check { display: flex; gap: 0.4rem; align-items: center; }

.detail { font: 0.92rem/1.4 var(--font-tag); }

.check { font-size: 0.82rem; }

form, .exchange { display: grid; gap: 0.5rem; margin: 0; }

textarea { min-height: 3.6rem; }

.bubble { max-width: 90%; padding: 0.5rem 0.75rem; border-radius: 14px; font-size: 0.9rem; }

.asked {
  justify-self: end;
  border-end-end-radius: 3px;
  background: var(--tram-green);
  color: white;
}

.replied { justify-self: start; border-end-start-radius: 3px; background: var(--muted); }

.ask { justify-self: stretch; min-height: 2.5rem; }
.ask:enabled { background: var(--tram-cream); color: var(--tram-green); font-weight: 700; }
