.loader { display: grid; gap: 0.6rem; }

.drop {
  display: flex;
  flex-wrap: wrap;
  gap: 0.5rem 0.75rem;
  align-items: center;
  padding: 0.9rem 1rem;
  border: 1.5px dashed var(--manila-edge);
  border-radius: var(--radius);
}

.alert { overflow-wrap: anywhere; }
.alert p { margin: 0; }

.formats {
  display: grid;
  grid-template-columns: repeat(auto-fit, minmax(16rem, 1fr));
  gap: 0.75rem;
  margin-block: 0.5rem;
}

.formats button { justify-self: start; }
