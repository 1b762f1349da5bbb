.log-form { display: flex; flex-flow: row wrap; align-items: end; gap: 0.5rem; }
label { flex: 0 1 18rem; color: var(--muted-foreground); }
button { align-self: end; }
