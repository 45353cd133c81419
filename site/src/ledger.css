.ledger { display: grid; gap: 0.7rem; padding-top: 1.1rem; border-top: 1px solid var(--line) }
.ledger p { font-size: 0.9rem }
progress { width: 100% }

.cause-blur { background: var(--blur) }
.cause-swap { background: repeating-linear-gradient(135deg, var(--swap) 0 5px, #4f79c9 5px 10px) }
.cause-guess { background: radial-gradient(var(--guess) 1px, #2b304a 1.4px) 0 0 / 5px 5px }

.bar { display: flex; height: 1.1rem; overflow: hidden; border-radius: 4px }
.key { display: inline-block; flex: none; width: 1.1rem; height: 0.95rem; border-radius: 2px }

.shares { display: grid; gap: 0.55rem; margin: 0; padding: 0; list-style: none }

.shares li {
  display: grid;
  grid-template-columns: auto 1fr auto;
  align-items: center;
  column-gap: 0.65rem;
  margin: 0;
  line-height: 1.3;
}

.shares b { font-weight: 600 }
.shares strong { font-size: 1.2rem; font-variant-numeric: tabular-nums; text-align: end }
.shares small { color: var(--dim); font-size: 0.8rem }
.gloss { grid-column: 2 }
.range { text-align: end }
