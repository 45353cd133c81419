/* Every layout, and when it applies. No other sheet asks about the page's size.

   Each part's own sheet is for a roomy page, where the building and the panel are side by side. The
   layouts here change that. Several can apply at once, and then the later one wins.

     Low        The same, but tighter.
     Stacked    The building is above the panel.
     Cramped    In play, the building and the wheel get half the page each, and the words go last.
     Tiny       The week's progress shrinks too.

   The diary has no building, and has two layouts of its own, at the end.

   A limit in em follows the font in the browser's settings, as the panel's sizes do. At the usual
   16px, 32.5em is 520px, 50em is 800px and 30em is 480px. A limit in px holds whatever the font.

   The parts' sheets come after this one, so each rule begins with `main` to outweigh them. */

/* Low. The wheel gets the height that's left by 12rem of words and padding. */
@media (max-height: 32.5em) {
  main .panel { gap: 0.5rem; margin-block: 0.5rem; padding: 0.75rem 1.25rem }
  main .controls { width: min(100%, 100svh - 12rem) }
  main .prompt { height: 4rem }
}

/* Stacked. The page is upright, or too narrow for a building beside the panel's 22rem. */
@media (orientation: portrait), (max-width: 35em) {
  /* Stacked play needs 20 by 32.5rem, which is 320 by 520px at 16px. A larger font shrinks until
     that fits, but never goes under 16px. */
  html:has(.playing) { font-size: min(100%, max(16px, min(100vw / 20, 100svh / 32.5))) }

  main .stage { grid-template: auto 1fr / minmax(0, 1fr); gap: 0; padding: 0 }
  main .picture { position: relative; height: min(44svh, 100vw); padding-top: 0.5rem }

  main .panel, main .snug .panel {
    gap: 0.9rem;
    align-self: start;
    width: min(100%, 32rem);
    margin: 0 auto;
    padding: 0.5rem 1.25rem;
    border: none;
    background: none;
  }

  main .welcome h1 { font-size: 1.85rem }
  main .welcome ol, main .welcome p.muted { font-size: 0.9rem; line-height: 1.35 }
  main .welcome ol { gap: 0.2rem }

  main .playing .panel { gap: 0.3rem; padding-bottom: 0 }
  main .controls { width: min(100%, 56svh - 9.5rem) }
  main .caption { margin-top: 0 }
  main .prompt { height: 4rem }
  main .hint { margin-top: 0.15rem; font-size: 0.875rem }

  main .topic { align-content: start }
}

/* Cramped. Play doesn't fit the layouts above, for one of three reasons.
   1. The page is too low to stack, and too narrow for the full panel. That's in px, since stacked
      play shrinks its font to fit, and so runs out of height at 520px whatever the setting.
   2. Under 19.5em, the low layout would leave the wheel less than 7.5rem. At 16px that's a ring of
      100px, the least that play allows.
   3. The same as 1, but in em, for a page on its side. Play's font doesn't shrink while the
      building is beside the full panel, so a larger one needs a larger page. */
@media (max-height: 520px) and (max-width: 800px),
  (max-height: 19.5em),
  (orientation: landscape) and (max-height: 32.5em) and (max-width: 50em) {
  /* Cramped play needs 20 by 12.5rem, which is the smallest page, 320 by 200px, at 16px. */
  html:has(.playing) { font-size: min(100%, max(16px, min(100vw / 20, 100svh / 12.5))) }

  main .playing .stage { grid-template: auto / minmax(0, 1fr) min(50%, 27rem); gap: 0; padding: 0 }
  main .playing .picture { position: sticky; height: 100svh; padding-top: 0.5rem }

  main .playing .panel {
    gap: 0.25rem;
    align-self: stretch;
    width: auto;
    height: 100svh;
    margin: 0;
    padding: 0.25rem;
    border: none;
    border-radius: 0;
    background: var(--night);
  }

  /* The words go last, where they can wrap and scroll without moving the wheel. */
  main .controls { width: min(100%, max(7.5rem, 100svh - 6.5rem)) }
  main .words { display: flex; flex-direction: column; gap: 0.25rem; order: 1; overflow-y: auto }
  main .prompt, main .caption { height: auto; margin-top: 0 }
  main .caption:has(.notice) { order: -1 }
  main .prompt h2 { font-size: 1.05rem }
  main .prompt p { margin-top: 0.15rem; font-size: 0.8rem }
}

/* Tiny. The page is cramped for reason 1 or 3, and half of it is too narrow for the seven days. */
@media (max-height: 520px) and (max-width: 480px),
  (orientation: landscape) and (max-height: 32.5em) and (max-width: 30em) {
  main .week { gap: 2px; font-size: 0.55rem }
  main .pips { gap: 1px }
}

/* A wide diary has room for All together beside By crowd. */
@media (min-width: 1000px) {
  main .diary { grid-template-columns: minmax(0, 1fr) 24rem }
  main .diary > :is(header, .limit, .weeks, .notice) { grid-column: 1 / -1 }
}

/* A narrow diary has no room for a row's name beside its bar, so that goes above. */
@media (max-width: 620px) {
  main .crowds > li { grid-template-columns: minmax(0, 1fr) }
  main .about { display: flex; flex-wrap: wrap; grid-row: auto; align-items: baseline; justify-content: space-between }
  main .about span { display: inline }
  main .crowds .figures span { flex-basis: 100% }
}
