@import "stet/look";

/* The green and cream of a Helsinki tram, and the manila of a luggage tag. */
@palette { color: #00794c; gray: warm }

:root {
  --radius: 10px;
  --font-heading: "Iowan Old Style", "Palatino Linotype", Palatino, Georgia, "Liberation Serif", serif;
  --font-tag: ui-monospace, "SF Mono", Menlo, Consolas, "Liberation Mono", monospace;
  --tram-green: #0b4a34;
  --tram-cream: #f6d365;
  --background: light-dark(#f7f5ee, #161814);
  --manila: light-dark(#f7e7bd, #3d3420);
  --manila-edge: light-dark(#d9bf7c, #6b5a30);
  --found: light-dark(#a8480b, #f7a75c);
}

h1, h2 { font-family: var(--font-heading); }

mark {
  padding: 0 0.15em;
  border-radius: 3px;
  background: light-dark(#bfeccf, #1c5c3c);
  color: inherit;
}

.panel {
  display: grid;
  gap: 0.75rem;
  align-content: start;
  min-width: 0;
  padding: 1rem 1.15rem;
  border: 1px solid var(--border);
  border-radius: var(--radius);
  background: var(--card);
  overflow-wrap: anywhere;
}

.panel :where(h2, h3, p, ul, ol) { margin: 0; }
.panel h2 { font-size: 1.15rem; }

.eyebrow {
  color: var(--muted-foreground);
  font: 600 0.72rem var(--font-sans);
  letter-spacing: 0.07em;
  text-transform: uppercase;
}

.code { font-family: var(--font-tag); white-space: nowrap; }

/* White text can be read on each of these. */
.line-0 { --line: #b3402e; }
.line-1 { --line: #b02a6f; }
.line-2 { --line: #5f6b1c; }
.line-3 { --line: #007a4d; }
.line-4 { --line: #0d7581; }
.line-5 { --line: #7449b0; }
.line-6 { --line: #1f65b8; }

.line-badge {
  display: inline-block;
  min-width: 1.5rem;
  margin-inline-end: 0.35rem;
  padding: 0 0.3rem;
  border-radius: 5px;
  background: var(--line);
  color: white;
  font-size: 0.8rem;
  font-weight: 700;
  line-height: 1.35rem;
  text-align: center;
}

/* The usual corner would cover Confirm. */
@media (width >= 58rem) { .toasts { --toasts-inset: auto auto 1rem 1rem; } }
