.further { display: grid; grid-template-columns: minmax(0, 1fr); gap: 0.85rem; align-items: start; }

/* In one column the search comes first, since the near misses can run to hundreds. */
@media (width >= 58rem) {
  .further { grid-template-columns: repeat(2, minmax(0, 1fr)); }
  .misses { order: -1; }
}

.panel { gap: 0.5rem; }

hgroup { margin: 0; }

p { font-size: 0.88rem; }

li { flex-wrap: wrap; align-items: start; }

.about { display: grid; flex: 1 1 12rem; gap: 0.15rem; }

.what { font-size: 0.95rem; }

.secret-detail { font-family: var(--font-tag); font-size: 0.82rem; }

.said { font-style: italic; }

.row { --gap: 0.35rem; }

.actions { flex: none; margin-inline-start: auto; }
