.room, form { display: flex; flex-wrap: wrap; gap: 0.5rem; align-items: end; }
.room { gap: 0.75rem 2rem; justify-content: space-between; }

form button { align-self: end; }
meter { width: 16rem; max-width: 100%; }
