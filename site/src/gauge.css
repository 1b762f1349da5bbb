.gauge {
  position: relative;
  height: 1.4rem;
  margin-bottom: 1.1rem;
  border-radius: 3px;
  background: repeating-linear-gradient(135deg, var(--accent) 0 2px, var(--muted) 2px 6px);
  print-color-adjust: exact;
}

.limits, .gap { position: absolute; }

.limits {
  inset-block: 0;
  background: color-mix(in srgb, var(--good) 18%, var(--card));
  box-shadow: -1px 0 var(--good), 1px 0 var(--good);
}

/* Each limit is written outside its end, so the two can't collide. */
.limits span { position: absolute; top: 100%; color: var(--muted-foreground); font-size: 0.75rem; }
.limits span:first-child { right: 100%; }
.limits span:last-child { left: 100%; }

/* The outline keeps a gap of a single size visible, as a needle. */
.gap {
  inset-block: 0.5rem;
  border-radius: 1px;
  background: var(--ink);
  box-shadow: 0 0 0 2px var(--ink);
  transition: left 300ms, right 300ms;
}

.gap.exact { inset-block: 0; }
