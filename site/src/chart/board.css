.board {
  display: grid;
  grid-template-columns: minmax(0, 1fr);
  gap: 0.5rem;
  padding: 0.9rem 1.1rem;
}

header {
  display: flex;
  flex-wrap: wrap;
  align-items: center;
  justify-content: space-between;
  gap: 0.5rem 1rem;
}

.key {
  display: flex;
  flex-wrap: wrap;
  gap: 0.2rem 0.85rem;
  margin: 0;
  padding: 0;
  list-style: none;
  font-size: 0.78rem;
  color: var(--muted-foreground);
}

.key li { display: flex; align-items: center; gap: 0.3rem; margin: 0; }
.key b { color: var(--foreground); }
.thin, .thick { width: 1.3rem; height: 4px; background: var(--muted-foreground); }
.thick { height: 14px; border-radius: 3px; }

.readout { min-height: 1.3rem; margin: 0; font-size: 0.85rem; color: var(--muted-foreground); }
.readout b { font-weight: 600; color: var(--foreground); }
