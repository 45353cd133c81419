.stars { stroke: #dfe4ff; stroke-width: 1.8; stroke-linecap: round; opacity: 0.55 }
.moon { fill: var(--moonlight); filter: drop-shadow(0 0 14px #f4efe266) }
.far-city { fill: #191e39 }
.near-city { fill: #11152b }
.street { fill: var(--night) }
.wall { fill: var(--wall) }
.mortar { fill: none; stroke: #0a0d1c; stroke-width: 1; opacity: 0.25 }
.trim { fill: var(--trim) }
.rooftop { fill: #2a304e }
.ironwork { fill: none; stroke: var(--trim); stroke-width: 2 }
.doors { fill: var(--glass) }
.shrub { fill: #151a2e }
