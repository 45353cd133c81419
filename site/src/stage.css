/* The city is drawn far wider than the building, and is cut off here. */
.sky { overflow: clip }

.stage {
  display: grid;
  grid-template-columns: minmax(0, 1fr) minmax(22rem, min(50%, 27rem));
  gap: clamp(1rem, 3vw, 3rem);
  max-width: 80rem;
  min-height: 100svh;
  margin-inline: auto;
  padding-inline: clamp(1rem, 3vw, 3rem);
}

.picture {
  position: sticky;
  top: 0;
  height: 100svh;
  isolation: isolate;
  padding-top: 1.5rem;
}

/* The sky belongs to the picture, so that its glow stays on the horizon in either layout. */
.picture::before {
  content: "";
  position: absolute;
  inset: 0 -100vw;
  z-index: -1;
  background: linear-gradient(var(--night), #1a1f44 40%, #453f6e 85%);
}

.panel {
  position: relative;
  display: flex;
  flex-direction: column;
  gap: 1.25rem;
  align-self: center;
  margin-block: 1rem;
  padding: 1.75rem;
  border: 1px solid var(--line);
  border-radius: 1.25rem;
  background: #0a0d1cf5;
}

.snug .panel { gap: 0.9rem; padding-block: 1.4rem }

/* The panel's sizes follow the browser's font, so the limits of each layout are in em too. */
@media (max-height: 32.5em) {
  .panel { gap: 0.5rem; margin-block: 0.5rem; padding: 0.75rem 1.25rem }
}

@media (orientation: portrait), (max-width: 35em) {
  .stage {
    grid-template: auto 1fr / minmax(0, 1fr);
    gap: 0;
    padding: 0;
  }

  .picture {
    position: relative;
    height: min(44svh, 100vw);
    padding-top: 0.5rem;
  }

  .panel, .snug .panel {
    gap: 0.9rem;
    align-self: start;
    width: min(100%, 32rem);
    margin: 0 auto;
    padding: 0.5rem 1.25rem;
    border: none;
    background: none;
  }

  .playing .panel { gap: 0.3rem; padding-bottom: 0 }
}

/* A cramped window is too low to stack the building and the wheel, so they get half of it each. */
@media (max-height: 520px) and (max-width: 800px), (max-height: 19.5em),
  (orientation: landscape) and (max-height: 32.5em) and (max-width: 50em) {
  .playing .stage { grid-template: auto / minmax(0, 1fr) min(50%, 27rem); gap: 0; padding: 0 }
  .playing .picture { position: sticky; height: 100svh; padding-top: 0.5rem }

  .playing .panel {
    gap: 0.25rem;
    align-self: stretch;
    width: auto;
    height: 100svh;
    margin: 0;
    padding: 0.25rem;
    border: none;
    border-radius: 0;
    background: var(--night);
  }
}
