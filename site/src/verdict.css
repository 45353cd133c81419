h2 { font-size: clamp(1.3rem, 2.3vw, 1.7rem) }

.comparison {
  display: flex;
  flex-wrap: wrap;
  align-items: center;
  justify-content: center;
  gap: 0.25rem 1rem;
  margin-top: 0.4rem;
  color: var(--dim);
  font-size: 0.95rem;
}

.comparison span { display: flex; align-items: center; gap: 0.4rem }
.comparison strong { color: var(--moonlight) }
.swatch { display: block; width: 1.7rem }

.marks-key { font-size: 0.78rem; line-height: 1.3; text-align: center; text-wrap: balance }
.miss { fill: none; stroke: white; stroke-width: 3; stroke-linejoin: round }
.target { stroke: white; stroke-width: 3 }
.lookalike { stroke: white; stroke-width: 2; stroke-dasharray: 3 3 }
.lookalike-frame { fill: none; stroke: var(--moonlight); stroke-width: 2.5; stroke-dasharray: 6 6 }
