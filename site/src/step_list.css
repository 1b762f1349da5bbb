.steps { padding: 0; list-style: none; }

li {
  display: flex;
  flex-wrap: wrap;
  align-items: center;
  gap: 0 1rem;
  margin: 0;
  padding-block: 0.4rem;
  border-top: 1px solid var(--border);
}

.day { color: var(--muted-foreground); }
strong { min-width: 0; overflow-wrap: anywhere; }
