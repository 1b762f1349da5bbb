.verdict { border-top: 4px solid var(--ink); }

.stamp {
  justify-self: start;
  padding: 0.1rem 0.7rem;
  border: 4px double var(--ink);
  border-radius: 6px;
  color: var(--ink);
  font: 700 1.25rem var(--font-heading);
  letter-spacing: 0.14em;
  text-transform: uppercase;
  rotate: -3deg;
}

@media (prefers-reduced-motion: no-preference) {
  .stamp { animation: stamp 180ms ease-in; }
}

@keyframes stamp {
  from { scale: 2; opacity: 0; }
}
