.levels { display: grid; grid-template-columns: repeat(3, 1fr); gap: 0.4rem; }
.levels button { border: 2px solid var(--level); background: none; color: var(--foreground); }

.levels button[aria-pressed="true"] {
  background: var(--level);
  color: var(--on-level);
  font-weight: 700;
}

.hours { display: grid; grid-template-columns: 1fr 1fr; gap: 0.5rem; }

/* The districts read downward, in the chart's order. */
.districts { columns: 8.3rem; column-gap: 0.3rem; }

.districts label {
  display: flex;
  align-items: center;
  gap: 0.4rem;
  padding-block: 0.15rem;
  font-size: 0.88rem;
  font-weight: 400;
  white-space: nowrap;
  break-inside: avoid;
}
