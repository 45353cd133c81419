.verdict { color: var(--blur); font: italic 1.3rem/1.2 var(--font-heading) }
.note { font-size: 0.85rem }

.crowds { display: grid; gap: 1rem; margin: 0; padding: 0; list-style: none }
.crowds > li { display: grid; grid-template-columns: 7.5rem minmax(0, 1fr); gap: 0.3rem 0.75rem; margin: 0 }
.crowds :global(.bar) { height: 1.5rem }

.about { grid-row: span 2 }
.about small { display: block; margin-top: 0.15rem; font-size: 0.8rem; line-height: 1.3 }
.about span { display: block }

.figures { display: grid; grid-template-columns: repeat(3, 1fr); gap: 0.4rem; margin: 0; padding: 0; list-style: none }

.figures li {
  display: flex;
  flex-wrap: wrap;
  align-items: center;
  gap: 0 0.35rem;
  margin: 0;
  font-size: 0.85rem;
  line-height: 1.3;
}

.range { flex-basis: 100%; color: var(--dim); font-size: 0.75rem; white-space: nowrap }
