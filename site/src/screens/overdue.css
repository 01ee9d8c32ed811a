.period { display: flex; gap: 0.5rem; align-items: end; }
.period button { align-self: end; }
.period input { width: 6rem; }

.holds { gap: 0.25rem; border-color: var(--manila-edge); background: var(--manila); }
.holds li { flex-wrap: wrap; }
