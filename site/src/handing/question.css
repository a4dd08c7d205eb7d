h2 { margin: 0; padding: 1rem 1rem 0.6rem; }
h3 { margin: 0.4rem 0 0; font-size: 1rem; }
p { margin: 0; }

/* Only this scrolls, so the buttons are in reach however many choices there are. */
.reading {
  display: grid;
  grid-template-columns: minmax(0, 1fr);
  gap: 0.9rem;
  margin: 0;
  padding: 0.2rem 1rem 1rem;
  overflow-y: auto;
  outline-offset: -2px;
}

.facts { display: grid; gap: 0.5rem; }

.choice, .too-late {
  display: grid;
  grid-template-columns: repeat(auto-fit, minmax(min(16rem, 100%), 1fr));
  gap: 0.4rem;
  min-width: 0;
  margin: 0;
  padding: 0;
  border: none;
}

legend, h4 {
  grid-column: 1 / -1;
  display: flex;
  align-items: center;
  gap: 0.4rem;
  margin: 0;
  padding: 0 0 0.3rem;
  font-size: 1rem;
  font-weight: 600;
}

.mine, .theirs {
  display: flex;
  flex-wrap: wrap;
  align-items: center;
  align-content: start;
  gap: 0.35rem 0.5rem;
  margin: 0;
  padding: 0.55rem;
  border: 1px solid var(--border);
  border-radius: var(--radius);
}

label:has(:checked) { border-color: var(--primary); box-shadow: 0 0 0 1px var(--primary); }
b, strong { font-weight: 600; }

.drafted {
  width: 100%;
  padding: 0.25rem 0.55rem;
  border-left: 4px solid var(--level);
  background: var(--muted);
  font-weight: 400;
  overflow-wrap: anywhere;
}

.drafted span { display: block; white-space: pre-line; }

footer {
  display: flex;
  justify-content: end;
  gap: 0.5rem;
  margin: 0;
  padding: 0.7rem 1rem;
  border-top: 1px solid var(--border);
}
