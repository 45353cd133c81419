.summary { margin-top: 0.4rem; font-size: 0.95rem }

.pairs {
  display: grid;
  grid-template-columns: auto repeat(6, 1fr);
  margin: 0;
  padding: 0;
  color: var(--dim);
  font-size: 0.8rem;
  list-style: none;
}

.pairs li {
  display: grid;
  grid-template-rows: repeat(3, 1.6rem);
  align-items: center;
  margin: 0;
}

.pair { justify-items: center }
