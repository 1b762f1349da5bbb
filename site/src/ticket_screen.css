header h2 { margin: 0; font-size: 1.6rem; }

.facts { display: flex; flex-wrap: wrap; gap: 0.75rem 2rem; }
.facts div { display: block; min-width: 0; }
dt { color: var(--muted-foreground); font-size: 0.75rem; }
dd { margin: 0; font-weight: 600; overflow-wrap: anywhere; }

.signature {
  margin-top: 2.25rem;
  border-top: 1px solid var(--input);
  color: var(--muted-foreground);
  font-size: 0.75rem;
}
