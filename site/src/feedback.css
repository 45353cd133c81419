h2 { font-size: clamp(1.3rem, 2.3vw, 1.7rem) }

.comparison {
  display: flex;
  flex-wrap: wrap;
  align-items: center;
  justify-content: center;
  gap: 0.25rem 1rem;
  margin-top: 0.4rem;
  color: var(--dim);
  font-size: 0.95rem;
}

.comparison span { display: flex; align-items: center; gap: 0.4rem }
.comparison strong { color: var(--moonlight) }
