.next-step > h2 { font-size: 1.25rem; }
.row { align-items: end; }
label { flex: 0 1 18rem; color: var(--muted-foreground); }
