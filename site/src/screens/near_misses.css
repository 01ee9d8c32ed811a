.near-misses { display: grid; gap: 0.75rem; }
.near-misses > * { margin: 0; }

.panel { gap: 0.25rem; }

header { display: flex; flex-wrap: wrap; gap: 0.5rem; align-items: start; justify-content: space-between; }

li { flex-wrap: wrap; }
.about { flex: 1 1 12rem; }
