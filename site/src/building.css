.building {
  display: block;
  width: 100%;
  height: 100%;
  overflow: visible;
  user-select: none;
}

.dark-glass { fill: var(--glass) }
.glow { opacity: 0.75 }
.silhouette { fill: #12152a; opacity: 0.82 }
.bars { fill: none; stroke: var(--wall); stroke-width: 1.5 }
.floor-name { fill: var(--dim); font: italic 17px var(--font-heading); text-anchor: end }

.outline rect {
  fill: none;
  stroke: var(--moonlight);
  stroke-width: 3;
  transform-box: fill-box;
  transform-origin: center;
}

@media (prefers-reduced-motion: no-preference) {
  .outline rect { animation: close-in 250ms ease-out }
}

@keyframes close-in {
  from { opacity: 0; scale: 1.6 }
}
