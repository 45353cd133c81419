.building {
  display: block;
  width: 100%;
  height: 100%;
  overflow: visible;
  user-select: none;
}

.dark-glass { fill: var(--glass) }
.glow { opacity: 0.75 }
.silhouette { fill: #12152a; opacity: 0.82 }
.bars { fill: none; stroke: var(--wall); stroke-width: 1.5 }
.own-color { stroke: #12152a; stroke-width: 1.5; stroke-linejoin: round }
.arrows { fill: none; stroke: #12152a; stroke-width: 2.5; stroke-linecap: round; stroke-linejoin: round }
.fog { fill: #161a2e; stroke: #60678a; stroke-dasharray: 2 4 }
.question-mark { fill: #60678a; font: italic 26px var(--font-heading); text-anchor: middle }
.floor-name { fill: var(--dim); font: italic 17px var(--font-heading); text-anchor: end }

.outline rect {
  fill: none;
  stroke: var(--moonlight);
  stroke-width: 3;
  transform-box: fill-box;
  transform-origin: center;
}

.lookalike-frame { fill: none; stroke: var(--moonlight); stroke-width: 2.5; stroke-dasharray: 6 6 }

@media (prefers-reduced-motion: no-preference) {
  .outline rect { animation: close-in 250ms ease-out }
  .dawning .window { animation: light-up 500ms backwards }
}

@keyframes close-in {
  from { opacity: 0; scale: 1.6 }
}

@keyframes light-up {
  from { opacity: 0 }
}
