.marks-key { font-size: 0.78rem; line-height: 1.3; text-align: center; text-wrap: balance }
.miss { fill: none; stroke: white; stroke-width: 3; stroke-linejoin: round }
.target { stroke: white; stroke-width: 3 }
.lookalike { stroke: white; stroke-width: 2; stroke-dasharray: 3 3 }
