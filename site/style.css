@import "stet/look";

@palette { color: #8a5a14; gray: warm; buttons: ink }

:root {
  --font-heading: "Iowan Old Style", "Palatino Linotype", Palatino, Georgia, "Liberation Serif", serif;
  --font-size: 15px;
  --radius: 8px;
  --paper: light-dark(#f6f2ea, #171513);
  --good: light-dark(#1d6f47, #6fd3a0);
  --unsure: light-dark(#8f5a00, #f0bd5c);
  --bad: light-dark(#b3261e, #ff8f85);
}

body { background: var(--paper); font-variant-numeric: tabular-nums; }
h1, h2, .brand { font-family: var(--font-heading); letter-spacing: 0; }
h1:focus { outline: none; }
.shell > header { padding-inline: max(1.5rem, 50% - 40.5rem); }
.shell > header .brand { font-size: 1.2rem; }

/* Each verdict has its own ink. */
.rework { --ink: light-dark(#1f5aa6, #8ab8f8); }
.as-is { --ink: var(--good); }
.pair { --ink: light-dark(#7b3aa6, #d0a4f5); }
.scrap { --ink: var(--bad); }

.tag {
  padding: 0.05rem 0.45rem;
  border: 1.5px solid var(--ink);
  border-radius: 4px;
  color: var(--ink);
  font-size: 0.8rem;
  font-weight: 700;
  text-decoration: none;
  white-space: nowrap;
}

.sheet {
  display: grid;
  grid-template-columns: minmax(0, 1fr);
  gap: 0.75rem;
  padding: 1.5rem;
  border: 1px solid var(--border);
  border-radius: 12px;
  background: var(--card);
}

.sheet tr:not(:hover), .sheet thead tr { --row-background: var(--card); }
.sheet thead th { background: var(--card); }
.sheet td.wrap :is(strong, span) { display: inline-block; white-space: pre; }
.sheet > * { margin: 0; }
.sheet > h1, .sheet > h2 { font-size: 1.6rem; line-height: 1.2; overflow-wrap: anywhere; }
.sheet > button { justify-self: start; }

.bench {
  display: grid;
  gap: 2rem;
  align-items: start;
  width: 100%;
  max-width: 84rem;
  margin-inline: auto;
  padding: 1.5rem;
}

.conversation { display: grid; grid-template-columns: minmax(0, 1fr); gap: 1.25rem; }

@media (min-width: 60rem) {
  .bench { grid-template-columns: minmax(0, 3fr) minmax(0, 4fr); }
  .bench > aside { position: sticky; top: 4.75rem; order: -1; }
}

/* In one column, the picture comes after the question and before the rest. */
@media screen and (max-width: 59.99rem) {
  .bench { grid-template-columns: minmax(0, 1fr); align-content: start; gap: 1rem; }
  .conversation { display: contents; }
  .conversation > .after-picture { order: 1; }
}

/* A failed save brings a notice, which would cover the toast that says what to do about it. */
@media (max-width: 75rem) {
  body:has(#notices *) .toasts { --toasts-inset: 4rem 1rem auto auto; }
}

@media (max-width: 40rem) {
  .shell > header { padding-inline: 0.75rem; }
  .bench { padding: 0.75rem; }
  .sheet { padding: 1rem; }
}

@media print {
  body { background: none; }
  .screen-only, .bench > aside { display: none; }
  .bench { display: block; }
}
