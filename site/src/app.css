.count {
  min-width: 1.35rem;
  padding: 0 0.35rem;
  border-radius: 1rem;
  background: var(--tram-cream);
  color: var(--tram-green);
  font-size: 0.75rem;
  font-weight: 700;
  line-height: 1.35rem;
  text-align: center;
}

.shell > header {
  padding-inline: 1.25rem;
  border-bottom: 3px solid var(--tram-cream);
  background: var(--tram-green);
  color: white;
}

.brand { color: var(--tram-cream); font: 700 1.25rem var(--font-heading); white-space: nowrap; }

nav { background: var(--tram-green); }
nav a { position: relative; color: #ffffffd9; }
nav a:is([aria-current], :hover) { background: #ffffff22; color: white; }
nav a[aria-current] :global(svg) { color: var(--tram-cream); }

.tools { --gap: 0; flex-wrap: nowrap; }

@media (width < 72rem) { .tool-name { display: none; } }

@media (48rem <= width < 60rem) { nav :global(svg) { display: none; } }

/* In a phone's bar, a count sits at the corner of its icon. */
@media (width < 48rem) {
  .count { position: absolute; top: 1px; right: 1px; min-width: 1.1rem; padding: 0 0.25rem; font-size: 0.65rem; line-height: 1.1rem; }
}
