.worksheet { padding-top: 0.75rem; }
.worksheet :global([role="tab"]) { flex: 1; height: auto; padding-block: 0.5rem; }
.route { display: grid; font-weight: 600; }
.route small { color: var(--muted-foreground); font-weight: 400; }
.route small[data-standing="works"] { color: var(--good); }
.route small[data-standing="might work"] { color: var(--unsure); }
.panel { display: grid; gap: 1rem; padding: 0; }
.reason { margin: 0; }
