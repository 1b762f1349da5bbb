.chains { display: grid; grid-template-columns: repeat(auto-fit, minmax(min(19rem, 100%), 1fr)); gap: 1.5rem; }

.holds { --ink: var(--good); }
.unsure { --ink: var(--unsure); }
.broken { --ink: var(--bad); }

.chain { display: grid; align-content: start; gap: 0.4rem; break-inside: avoid; }
header { display: flex; align-items: baseline; justify-content: space-between; }
h3 { margin: 0; font-size: 1.1rem; }
.outcome { color: var(--ink); font-weight: 600; }
.needs { margin: -0.4rem 0 0; font-size: 0.85rem; }

table { width: 100%; margin: 0; font-size: 0.85rem; }
th, td { height: auto; padding: 0.15rem 0; border: 0; background: none; font-size: inherit; }
th { color: inherit; font-weight: 400; white-space: normal; }
td, thead th + th { width: 3rem; text-align: end; }
thead th, small { color: var(--muted-foreground); font-size: 0.7rem; font-weight: 400; }
small { white-space: nowrap; }
.off > * { font-weight: 700; }
tfoot tr > * { border-top: 1px solid var(--foreground); }
tfoot th, tfoot td { font-weight: 700; }
tfoot td { color: var(--ink); }
