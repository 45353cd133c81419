/* The height is fixed, so that the wheel below never moves under a finger. */
.prompt {
  height: 5.25rem;
  text-align: center;
}

.prompt h2 { font-size: clamp(1.3rem, 2.3vw, 1.7rem) }
.prompt p { margin-top: 0.35rem; color: var(--dim); font-size: 0.95rem; line-height: 1.35 }

@media (orientation: portrait), (max-width: 560px) {
  .prompt { height: 4rem }
  .prompt p { margin-top: 0.15rem; font-size: 0.875rem }
}
