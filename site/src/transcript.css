.transcript ol { display: contents; }
.transcript { display: flex; flex-wrap: wrap; align-items: center; gap: 0.5rem; }
.replacing, .held { width: 100%; margin: 0; }

li {
  display: grid;
  grid-template-columns: auto auto;
  column-gap: 0.35rem;
  margin: 0;
  padding: 0.3rem 0.25rem 0.3rem 0.7rem;
  border: 1px solid var(--border);
  border-radius: var(--radius);
  background: var(--card);
  line-height: 1.3;
}

li:not(:has(button)) { grid-template-columns: auto; padding-inline-end: 0.7rem; }
li button { grid-area: 1 / 2 / span 2; align-self: center; }
.asked { font-size: 0.75rem; color: var(--muted-foreground); }
.answered { font-weight: 600; overflow-wrap: anywhere; }
.answered small { color: var(--bad); font-weight: 400; }
