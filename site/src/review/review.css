.changes { display: grid; grid-template-columns: minmax(0, 1fr); gap: 0.4rem; }
.change { border: 1px solid var(--border); border-radius: var(--radius); scroll-margin: 1rem; }
.change.open { border-color: var(--primary); box-shadow: 0 2px 10px #0e2a3c22; }

.head { display: flex; align-items: center; gap: 0.65rem; width: 100%; padding: 0.5rem 0.65rem; border-radius: var(--radius); text-align: start; }
.names { flex: 1; min-width: 0; display: grid; line-height: 1.3; }
.names small { color: var(--muted-foreground); }
.marks { display: grid; justify-items: end; gap: 0.1rem; }

.progress { font-size: 0.75rem; color: var(--muted-foreground); white-space: nowrap; }
.progress:not([data-progress="open"]) { color: var(--primary-text); font-weight: 700; }
.progress:not([data-progress="open"])::before { content: "✓ "; }

.details { display: grid; grid-template-columns: minmax(0, 1fr); gap: 0.7rem; padding: 0.2rem 0.65rem 0.7rem; }
.proposal { display: flex; align-items: center; justify-content: space-between; gap: 0.5rem; padding-block: 0.4rem; border-top: 1px solid var(--border); }
.proposal small { display: block; }
.proposal .segmented { flex: none; }
.proposal [aria-pressed="true"] { background: var(--primary); color: var(--primary-foreground); }
.verdict { display: grid; grid-template-columns: 1fr 1fr; gap: 0.5rem; }
