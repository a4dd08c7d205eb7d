.lineage { display: grid; grid-template-columns: minmax(0, 1fr) 2.6rem minmax(0, 1fr); }
small { color: var(--muted-foreground); }
.later { grid-column: 3; }

.side { display: grid; grid-auto-rows: 1fr; grid-template-columns: minmax(0, 1fr); }

.side li {
  align-self: center;
  display: grid;
  margin: 2px 0;
  padding: 0.3rem 0.5rem;
  border-radius: 6px;
  font-size: 0.78rem;
  line-height: 1.3;
}

.warning { background: var(--level); color: var(--on-level); }
.nothing { border: 1px dashed var(--input); color: var(--muted-foreground); }

svg { width: 100%; height: 0; min-height: 100%; }
path { fill: none; stroke: var(--level); stroke-width: 5px; vector-effect: non-scaling-stroke; }

.wording {
  padding: 0.4rem 0.6rem;
  border-radius: 6px;
  background: var(--muted);
  font-size: 0.85rem;
  overflow-wrap: anywhere;
}

.caption { display: flex; align-items: baseline; justify-content: space-between; gap: 0.5rem; }
.caption button { flex: none; }
.pair { margin: 0 0 0.2rem; font-size: 0.78rem; }
.pair b { font-weight: 600; }

/* A wording is a sentence or two, so the count of changed paragraphs says nothing. */
.wording :global(.prose-toolbar) { display: none; }
