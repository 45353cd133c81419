.cards {
  display: grid;
  grid-template-columns: repeat(auto-fill, minmax(min(100%, 17.5rem), 1fr));
  gap: 0.75rem;
  margin: 0;
  padding: 0;
  list-style: none;
  outline: none;
}

.cards > li {
  position: relative;
  display: grid;
  grid-template-columns: 6rem 1fr auto;
  align-items: center;
  gap: 0.2rem 0.9rem;
  margin: 0;
  padding: 0.75rem;
  border: 1px solid var(--line);
  border-radius: var(--radius);
  background: #11152b;
}

.cards > li:hover { background: #161a30 }

.miniature { grid-row: span 2; border-radius: 4px; background: var(--wall) }
.blank { fill: var(--glass) }
.corner { stroke: #12152a; stroke-width: 5 }

/* A press anywhere on the card opens its week. */
.open { position: static; justify-self: start; font: 1.2rem var(--font-heading); white-space: nowrap }
.open::after { content: ""; position: absolute; inset: 0 }
.erase { position: relative }

.figures { grid-column: 2 / -1; margin: 0; padding: 0; color: var(--dim); font-size: 0.85rem; list-style: none }
.figures li { display: flex; align-items: center; gap: 0.4rem; margin: 0 }
.figures b { color: var(--moonlight) }
