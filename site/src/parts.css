.sign {
  display: inline-grid;
  place-items: center;
  flex: none;
  width: 1.9rem;
  height: 1.9rem;
  border-radius: 6px;
  background: var(--level);
  color: var(--on-level);
}

.headline {
  display: inline-block;
  padding: 0.05rem 0.45rem;
  border-radius: 4px;
  background: var(--secondary);
  color: var(--muted-foreground);
  font-size: 0.68rem;
  font-weight: 700;
  letter-spacing: 0.04em;
  text-transform: uppercase;
  white-space: nowrap;
}

.headline[data-weight="covered"] { background: var(--warning-soft); color: var(--warning); }
.headline[data-weight="easing"] { background: var(--lifted); color: var(--on-lifted); }
.headline[data-weight="urgent"] { background: var(--destructive-soft); color: var(--destructive); }
.headline[data-headline="raised"] { background: #cc1425; color: #fff; }

.shifts {
  margin: 0;
  padding: 0;
  list-style: none;
  font-size: 0.82rem;
  color: var(--muted-foreground);
}

.shifts li { margin: 0; padding-left: 1.7rem; position: relative; }
.shifts span { white-space: nowrap; }
.shifts b { font-weight: 500; color: var(--foreground); }

/* The old level is an arrow that points into the new. */
.shifts i {
  position: absolute;
  top: 0.28em;
  left: 0;
  width: 0.75rem;
  height: 0.75rem;
  background: var(--level);
  clip-path: polygon(0 0, 60% 0, 100% 50%, 60% 100%, 0 100%);
}

.shifts i + i { left: 0.55rem; clip-path: polygon(0 0, 100% 0, 100% 100%, 0 100%, 40% 50%); }
