.week {
  display: grid;
  grid-template-columns: repeat(7, 1fr);
  gap: 0.5rem;
  margin: 0;
  padding: 0;
  color: var(--dim);
  font-size: 0.72rem;
  list-style: none;
}

li { margin: 0 }
li[aria-current="step"] { color: var(--moonlight); font-weight: 700 }

.pips { display: flex; gap: 2px; margin-top: 0.15rem }
i { flex: 1; height: 6px; border-radius: 1px; background: var(--trim) }
i.done { background: var(--moonlight) }
