svg { display: block; width: 100% }
text { fill: var(--dim); font-size: 11.5px }
.middle { text-anchor: middle }
.end { text-anchor: end }
.mean, .day { fill: var(--moonlight) }
.rule { stroke: var(--line) }
.dot { stroke: var(--night) }
.sample { fill: var(--dim) }
.guess { stroke: var(--dim); stroke-width: 2; stroke-linecap: round }

.legend { display: flex; justify-content: center; gap: 1.2rem; margin: 0; padding: 0; list-style: none }
.legend li { display: flex; align-items: center; gap: 0.3rem; margin: 0; font-size: 0.8rem }
.legend svg { width: 0.9rem }
