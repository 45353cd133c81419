h1 { font-size: clamp(2.1rem, 4.2vw, 3.3rem); line-height: 1.04 }

ol {
  display: grid;
  gap: 0.4rem;
  margin: 0;
  padding-inline-start: 1.4rem;
}

li::marker { color: var(--dim); font-family: var(--font-heading) }

small { font-size: 0.8rem; text-align: center }
