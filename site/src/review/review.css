.marks { display: grid; justify-items: end; gap: 0.1rem; }

.progress { font-size: 0.75rem; color: var(--muted-foreground); white-space: nowrap; }
.progress:not([data-progress="open"]) { color: var(--primary-text); font-weight: 700; }
.progress:not([data-progress="open"])::before { content: "✓ "; }

.proposal {
  display: flex;
  align-items: center;
  justify-content: space-between;
  gap: 0.5rem;
  padding-block: 0.4rem;
  border-top: 1px solid var(--border);
}

.proposal small { display: block; }
.proposal .segmented { flex: none; }
.proposal [aria-pressed="true"] { background: var(--primary); color: var(--primary-foreground); }
.verdict { display: grid; grid-template-columns: 1fr 1fr; gap: 0.5rem; }
