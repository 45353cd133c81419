.diary {
  display: grid;
  grid-template-columns: minmax(0, 1fr);
  align-items: start;
  gap: 1.25rem;
  max-width: 72rem;
  margin-inline: auto;
  padding: clamp(0.75rem, 3vw, 2rem);
}

header { display: flex; flex-direction: row-reverse; align-items: center; justify-content: space-between }
h1 { font-size: clamp(1.85rem, 4vw, 2.6rem); outline: none }
h2 { font-size: 1.5rem }

section { display: grid; gap: 0.8rem }

.by-crowd, .together {
  padding: clamp(0.75rem, 2.5vw, 1.5rem);
  border: 1px solid var(--line);
  border-radius: 1.25rem;
  background: linear-gradient(#11152b, #1a1f44);
}
