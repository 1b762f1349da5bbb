/* The picture is dark in either theme, like the view through a loupe. */
figure {
  margin: 0;
  padding: 1rem;
  border-radius: 12px;
  background: radial-gradient(circle at 50% 45%, #24364a, #0f1822 80%);
  color: #c5d1dd;
}

svg { display: block; overflow: visible; width: 100%; max-height: calc(100dvh - 12.5rem); }

figcaption {
  display: flex;
  gap: 0.75rem;
  align-items: center;
  justify-content: space-between;
  margin-top: 0.5rem;
  color: inherit;
  font-size: 0.875rem;
}

select { flex: none; width: auto; border-color: #5d7389; background-color: #0f1822; color: inherit; }

.axis { stroke: #5d7389; stroke-dasharray: 16 4 3 4; }
.part { stroke: #0b1118; stroke-linejoin: round; transition: opacity 250ms; }
.part.faded { opacity: 0.32; }
.staff { fill: url(#steel); }
.plate, .cock, .bridge { fill: url(#hatch); stroke: #c3a865; }
.wheel { fill: #d9ad4f; }
.collet { fill: #b9814a; }
.roller, .fork { fill: #8fa3b6; }
.upper_jewel, .lower_jewel, .ruby { fill: #d6285a; stroke: #ff9db8; }
.spring { fill: none; stroke: #6f9cff; stroke-width: 2.5; }

.offered, .known { --mark: #e6eef6; }
.off { --mark: #ff9082; }
.asked { --mark: #ffd166; }
.changed { --mark: #7ee2b0; }

.dimension { stroke: var(--mark); filter: drop-shadow(0 0 1px #000) drop-shadow(0 0 1px #000); }
.thin { stroke-dasharray: 3 3; }
.measure { stroke-width: 2; marker-start: url(#tick); marker-end: url(#tick); }
.dimension.offered { opacity: 0.75; }

.mark rect { fill: var(--mark); stroke: #0f1822; stroke-width: 2; }
.mark text { fill: #0f1822; font-size: 14px; font-weight: 700; text-anchor: middle; }

@media (max-width: 60rem) {
  svg { max-height: 24rem; }
  .mark { transform-box: fill-box; transform-origin: center; scale: 1.25; }
}
