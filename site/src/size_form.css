.size-form { display: grid; gap: 0.4rem; max-width: none; }
.size-form input { width: 9rem; flex: none; font-size: 1.25rem; }
.reading-note { min-height: 1.5em; margin: 0; }
.reading-note:not(.danger) { color: var(--muted-foreground); }
