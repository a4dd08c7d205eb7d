.messages { display: grid; grid-template-columns: minmax(0, 1fr); gap: 0.5rem; }

.message {
  display: grid;
  grid-template-columns: minmax(0, 1fr);
  gap: 0.45rem;
  padding: 0.65rem;
  border: 1px solid var(--border);
  border-radius: var(--radius);
  scroll-margin: 1rem;
}

.message.followed {
  border-color: var(--primary);
  box-shadow: 0 0 0 2px var(--primary);
  outline: none;
}

header { display: flex; align-items: center; gap: 0.65rem; line-height: 1.3; }
header div { flex: 1; }
p { margin: 0; }
.audience { font-size: 0.86rem; color: var(--muted-foreground); }

.terms { display: grid; gap: 3px; font-size: 0.84rem; overflow-wrap: anywhere; }

.terms li {
  padding: 0.25rem 0.55rem;
  border-left: 4px solid var(--level);
  background: var(--muted);
}

.terms b { font-weight: 600; }
.terms span { display: block; white-space: pre-line; }
.ended { color: var(--muted-foreground); }

footer { display: flex; align-items: center; gap: 0.5rem; }

.links {
  flex: 1;
  display: flex;
  flex-wrap: wrap;
  align-items: baseline;
  gap: 0.1rem 0.8rem;
  font-size: 0.78rem;
  color: var(--muted-foreground);
}

.links button { font-size: inherit; text-align: start; white-space: normal; }
