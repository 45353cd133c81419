.door { fill: transparent; cursor: pointer; outline: none }
.door:hover { stroke: #f4efe277; stroke-width: 2 }
.door:focus-visible { stroke: var(--swap); stroke-width: 3 }

h3, .story { text-align: center }
.story { min-height: 2.6em; font-size: 0.875rem; line-height: 1.3 }

.replay {
  display: grid;
  grid-template-columns: 1fr 1.15fr;
  align-items: center;
  gap: 1rem;
}

.small-building { width: 100%; border-radius: 6px; background: var(--wall) }
.small-building :global(.outline rect), .small-building :global(.lookalike-frame) { stroke-width: 6 }
.was-dark { fill: var(--glass) }

.chances {
  display: flex;
  flex-wrap: wrap;
  justify-content: center;
  gap: 0.2rem 0.7rem;
  margin: 0;
  padding: 0;
  font-size: 0.78rem;
  list-style: none;
}

.chances li { display: flex; align-items: center; gap: 0.3rem; margin: 0 }
