.count {
  min-width: 1.35rem;
  padding: 0 0.35rem;
  border-radius: 1rem;
  background: var(--tram-cream);
  color: var(--tram-green);
  font-size: 0.75rem;
  font-weight: 700;
  line-height: 1.35rem;
  text-align: center;
}

.shell > header {
  padding-inline: 1.25rem;
  border-bottom: 3px solid var(--tram-cream);
  background: var(--tram-green);
  color: white;
}

.brand { color: var(--tram-cream); font: 700 1.25rem var(--font-heading); }

nav a:is([aria-current], :hover) { background: #ffffff22; }
