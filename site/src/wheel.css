.wheel { display: block; width: 100%; border-radius: 50%; overflow: visible; user-select: none }
.picker { cursor: pointer; touch-action: none }
.picker:focus { outline: none }
.picker:focus-visible { outline: 1px solid var(--dim); outline-offset: -3.5cqw }
.track { fill: none; stroke: #161a30 }
.knob { stroke: white; stroke-width: 4; filter: drop-shadow(0 0 3px #0a0d1c) }
