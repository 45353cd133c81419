/* The city is drawn far wider than the building, and is cut off here. */
.sky { overflow: clip }

.stage {
  display: grid;
  grid-template-columns: minmax(0, 1fr) minmax(22rem, min(50%, 27rem));
  gap: clamp(1rem, 3vw, 3rem);
  max-width: 80rem;
  min-height: 100svh;
  margin-inline: auto;
  padding-inline: clamp(1rem, 3vw, 3rem);
}

.picture {
  position: sticky;
  top: 0;
  height: 100svh;
  isolation: isolate;
  padding-top: 1.5rem;
}

/* The sky belongs to the picture, so that its glow stays on the horizon in either layout. */
.picture::before {
  content: "";
  position: absolute;
  inset: 0 -100vw;
  z-index: -1;
  background: linear-gradient(var(--night), #1a1f44 40%, #453f6e 85%);
}

.panel {
  position: relative;
  display: flex;
  flex-direction: column;
  gap: 1.25rem;
  align-self: center;
  margin-block: 1rem;
  padding: 1.75rem;
  border: 1px solid var(--line);
  border-radius: 1.25rem;
  background: #0a0d1cf5;
}

.snug .panel { gap: 0.9rem; padding-block: 1.4rem }
