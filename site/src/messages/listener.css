.listener {
  display: flex;
  align-items: center;
  gap: 0.6rem;
  white-space: nowrap;
  color: var(--muted-foreground);
}

.listener select { flex: 1; }
