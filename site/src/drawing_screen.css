.clearance { padding: 1rem 1.25rem; }
.clearance.shown { border-color: var(--ring); }
h2 { margin: 0; font-size: 1.3rem; }
.terms { --gap: 0.35rem; }
.sign { color: var(--muted-foreground); }

.limits-button {
  display: grid;
  gap: 0;
  width: auto;
  padding: 0.25rem 0.55rem;
  border: 1px solid var(--border);
  border-radius: var(--radius);
  text-align: start;
}

.limits-button:hover { border-color: var(--ring); background: var(--selected); }
.limits-button small { color: var(--muted-foreground); font-size: 0.75rem; }
.own { background: var(--warning-soft); }
.total { margin: 0; color: var(--ink); font-size: 0.875rem; }
input { max-width: 8rem; }
