header { display: flex; flex-wrap: wrap; gap: 0.3rem 1rem; justify-content: space-between; align-items: center; }

.track { padding-inline: 0.9rem; }

.markers, .runs { position: relative; }
.markers { height: 2.6rem; }
.runs { height: 1.7rem; margin-bottom: 0.35rem; }

/* The string from the passenger to the find is drawn out as the pair appears. */
.aboard {
  position: absolute;
  top: 0.95rem;
  border-top: 3px dotted var(--found);
  animation: unroll 0.9s ease-out;
}

.marker {
  position: absolute;
  display: grid;
  place-items: center;
  width: 2rem;
  height: 2rem;
  border: 2px solid var(--edge);
  border-radius: 50%;
  translate: -50%;
}

.marker::after {
  content: "";
  position: absolute;
  top: 100%;
  height: 0.65rem;
  border-left: 2px solid var(--edge);
}

.rider { --edge: var(--primary); background: var(--primary); color: var(--primary-foreground); }
.find { --edge: var(--found); background: var(--manila); }

.run {
  position: absolute;
  height: 100%;
  min-width: 2px;
  overflow: hidden;
  border-radius: 4px;
  background: color-mix(in srgb, var(--line) 18%, transparent);
  color: var(--muted-foreground);
  font-size: 0.7rem;
  font-weight: 700;
  line-height: 1.7rem;
  text-align: center;
  white-space: nowrap;
}

.with-item { background: var(--line); color: white; }
.ridden { outline: 2px solid var(--foreground); outline-offset: 1px; }

.story {
  display: grid;
  grid-template-columns: repeat(auto-fit, minmax(11rem, 1fr));
  gap: 0.6rem 1rem;
  padding: 0;
  font-size: 0.88rem;
  list-style: none;
}

.story li { display: grid; align-content: start; margin: 0; padding-inline-start: 0.65rem; }
.story li:nth-child(1) { border-inline-start: 3px solid var(--primary); }
.story li:nth-child(2) { border-inline-start: 3px dotted var(--found); }
.story li:nth-child(3) { border-inline-start: 3px solid var(--found); }

@keyframes unroll { from { width: 0; } }

@media (prefers-reduced-motion) { .aboard { animation: none; } }

@media (width < 40rem) { .run { font-size: 0; } }
