h2 { margin: 0 0 0.4rem; font: inherit; color: var(--muted-foreground); }
p { margin: 0; }
ol { display: flex; flex-wrap: wrap; gap: 3px; margin: 0; padding: 0; list-style: none; }

li {
  flex-basis: 0;
  margin: 0;
  padding: 0.35rem 0.6rem;
  border-top: 4px solid var(--ink);
  background: color-mix(in srgb, var(--ink) 10%, var(--card));
  font-size: 0.85rem;
  white-space: nowrap;
}

li.likely { border-top-style: dotted; }
strong { display: block; color: var(--ink); }
