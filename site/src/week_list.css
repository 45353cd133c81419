.cards {
  display: grid;
  grid-template-columns: repeat(auto-fill, minmax(min(100%, 17.5rem), 1fr));
  gap: 0.75rem;
  margin: 0;
  padding: 0;
  list-style: none;
  outline: none;
}

.cards > li {
  position: relative;
  display: grid;
  grid-template-columns: 6rem 1fr;
  align-items: center;
  gap: 0.2rem 0.9rem;
  margin: 0;
  padding: 0.75rem;
  border: 1px solid var(--line);
  border-radius: var(--radius);
  background: #11152b;
}

.cards > li:hover { background: #161a30 }

.miniature { grid-row: span 2; border-radius: 4px; background: var(--wall) }
.blank { fill: var(--glass) }
.corner { stroke: #12152a; stroke-width: 5 }

footer { display: flex; grid-column: 1 / -1; gap: 0.9rem; margin-top: 0.55rem }

/* A press anywhere on the card opens its week. If the button shrank while it was pressed, as the
   look's do, its ::after would stop covering the card, and the press would be lost. */
footer .open { position: static; scale: none; width: 6rem; min-height: 2.25rem; font-size: 0.9rem }
.open::after { content: ""; position: absolute; inset: 0 }
.erase { position: relative; margin-inline-start: auto; color: var(--dim); font-size: 0.85rem }

.figures { margin: 0; padding: 0; color: var(--dim); font-size: 0.85rem; list-style: none }
.figures li { display: flex; align-items: center; gap: 0.4rem; margin: 0 }
.figures b { color: var(--moonlight) }
