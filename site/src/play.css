.words { display: contents }

/* The height is fixed, so that the wheel below never moves under a finger. */
.prompt {
  height: 5.25rem;
  text-align: center;
}

.prompt h2 { font-size: clamp(1.3rem, 2.3vw, 1.7rem) }
.hint { margin-top: 0.35rem; color: var(--dim); font-size: 0.95rem; line-height: 1.35 }

.controls {
  container-type: inline-size;
  flex: none;
  position: relative;
  width: min(100%, 46svh);
  margin-inline: auto;
}

/* This keeps its place while it's empty, for the same reason. */
.caption { order: 1; height: 2rem; margin-top: -0.4rem }
.caption :global(.notice) { font-size: 0.78rem; line-height: 1.3 }

/* Its words shrink with the wheel. Any that still spilled would take the ring's presses. */
button.hub {
  position: absolute;
  inset: 30%;
  width: 40%;
  height: 40%;
  min-height: 0;
  overflow: clip;
  padding: 0 4cqw;
  border: none;
  border-radius: 50%;
  font-size: min(1rem, 9cqw);
  line-height: 1.1;
  white-space: normal;
  transition: none;
  touch-action: manipulation;
}

button.hub:not(.primary, :disabled) { background: var(--trim); font-weight: 600 }
button.hub:disabled { background: none; box-shadow: none; color: var(--dim); opacity: 1 }
