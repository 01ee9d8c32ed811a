article { position: relative; grid-template-rows: auto 1fr auto; gap: 0.5rem; }

header { display: flex; justify-content: space-between; align-items: start; }

footer { display: grid; grid-row: 3; gap: 0.15rem; font-size: 0.9rem; }

.loss .description { font: italic 1.05rem/1.35 var(--font-heading); }

/* The item's card is a luggage tag, with its corners cut and a hole for the string. */
.tag {
  padding-inline-start: 2.6rem;
  border: 0;
  border-radius: 0 var(--radius) var(--radius) 0;
  background:
    radial-gradient(circle at 1.25rem 50%, var(--background) 5px, var(--manila-edge) 6px 10px, transparent 11px),
    var(--manila);
  clip-path: polygon(1.6rem 0, 100% 0, 100% 100%, 1.6rem 100%, 0 calc(100% - 2rem), 0 2rem);
}

.tag .description { font: 0.9rem/1.45 var(--font-tag); }

.tag footer { padding-inline-end: 4rem; }

.picture { position: absolute; inset: auto 0.5rem 0.6rem auto; rotate: 12deg; }
