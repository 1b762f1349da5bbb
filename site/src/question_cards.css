.welcome h1 { font-size: clamp(1.9rem, 3.2vw, 2.6rem); line-height: 1.1; }
.welcome p { margin-top: 0.6rem; font-size: 1.05rem; }
.question > p { color: var(--muted-foreground); }

.choices { display: grid; grid-template-columns: 1fr 1fr; gap: 0.5rem; }
.finishes { grid-template-columns: repeat(auto-fit, minmax(9rem, 1fr)); }

.choice {
  display: grid;
  align-content: start;
  justify-content: stretch;
  gap: 0.1rem;
  padding: 0.6rem 0.85rem;
  border: 1px solid var(--border);
  border-radius: var(--radius);
  text-align: start;
  white-space: normal;
}

.choice:hover, .choice.pointed { border-color: var(--ring); background: var(--selected); }
.choice small { color: var(--muted-foreground); }

.choice:has(.letter) { grid-template-columns: auto 1fr; column-gap: 0.7rem; }

.letter {
  display: grid;
  grid-row: span 2;
  place-content: center;
  align-self: center;
  width: 1.7rem;
  height: 1.7rem;
  border: 1.5px solid currentColor;
  border-radius: 50%;
  font-size: 0.85rem;
  font-weight: 700;
}

/* Bare steel, blued steel and gilding. */
.swatch { height: 1.1rem; margin-block: 0.3rem 0.5rem; border-radius: 3px; }
.soft { background: linear-gradient(#8b9299, #e4e8ec 40%, #767d85); }
.hardened { background: linear-gradient(#1b2a6b, #6f8ff0 40%, #23205c); }
.plated { background: linear-gradient(#a87a1f, #fbe7a6 40%, #94691a); }

@media (max-width: 32rem) {
  .choices { grid-template-columns: 1fr; }
}

.examples { display: flex; flex-wrap: wrap; gap: 0.5rem; }
.examples h2 { width: 100%; margin: 0; font: inherit; color: var(--muted-foreground); }
