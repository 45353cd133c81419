h2 { font-size: clamp(1.5rem, 2.4vw, 1.9rem); outline: none }
.lead { margin-top: 0.3rem; font-size: 0.85rem }

.tally { display: flex; justify-content: space-between; margin: 0; padding: 0; list-style: none }
.tally li { display: flex; align-items: center; gap: 0.4rem; margin: 0; font-size: 0.9rem }
.tally svg { width: clamp(1.5rem, 7vw, 2.1rem) }
.note { margin-top: 0.5rem; font-size: 0.8rem; line-height: 1.35 }

.pointer { margin-top: 0.5rem; font-size: 0.85rem; line-height: 1.35 }

.segmented { display: grid; grid-template-columns: 1fr 1fr; width: 100%; background: #161a30 }
.segmented button { color: var(--dim) }
.segmented [aria-pressed="true"] { background: var(--trim); color: var(--moonlight) }

/* There's room for the tallest topic, so that the tabs stay where they are. */
.topic {
  display: grid;
  align-content: center;
  gap: 0.7rem;
  min-height: 24.5rem;
  padding: 0;
}

.topic :global(.bar) { height: 2.5rem; margin-bottom: 0.75rem }
.topic :global(.shares) { gap: 1.25rem }
.topic :global(.shares strong) { font: 2rem/1 var(--font-heading) }

footer { display: flex; flex-wrap: wrap; gap: 0.5rem; justify-content: space-between }
footer :global(button) { padding-inline: 0.7rem; font-size: 0.9rem }
.copy { background: var(--trim) }
