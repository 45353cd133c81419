# Reviews

## 2027-01-09, of cf7f96e

Three bugs, all about what's saved. The game, the estimate and the rule against repeats held.

### Bugs, worst first

**1. A tab that once failed to save never saves again if another tab saves first, and a whole week
can be lost.**

- **Input.** The diary has Week 1, the next week has 36 answers, and storage is full. Answer once in
  tab A, which can't save it. Make plenty of room. Answer once in tab B, which saves, and close B.
  Finish the week in A, and reload.
- **Right answer.** README.md says that what can't be saved "gives way to anything that another tab
  manages to save", and is "saved once there's room". So A should take up B's 37 answers and save
  the rest, and the finished week should stay in the diary.
- **What it did.** A ignored B's answer, and saved none of its own next five. It listed Weeks 2 and
  1, and said that storage was full, with 15 KB of 5 MB in use. Erasing Week 1, as that notice
  advises, erased it for good and didn't help. Two answers of a new week weren't saved either. After
  the reload the diary was empty, and the save had 37 answers. Without tab B, A's next answer saves.
- A page test shows it too. After `a.set_storage_full(true)`, an answer in `a`,
  `a.set_storage_full(false)`, an answer in `b` and another in `a`, the save has 37 answers, not 38.

**2. If the browser is killed, a finished week can leave the diary, and an erased one come back.**

- **Input.** The diary has Week 1, and the next week has 30 answers. Give the last twelve, open the
  diary and erase Week 1, so that it lists just Week 2. Wait 30 seconds, kill Chromium with SIGKILL,
  as a crash would, and open it again on the same profile.
- **Right answer.** The diary lists just Week 2. README.md says that a week "stays there unchanged
  until you say yes to erasing that very week", and that "an erased week never comes back". It makes
  no exception for a crash.
- **What it did.** The diary listed just Week 1, and the first screen offered "Carry on with Sunday"
  from 40 answers, with no notice. It was the same after 10 seconds. After 70 seconds, or an
  ordinary quit, nothing was lost.

**3. With storage nearly full, an erased week's answers come back.** This one takes a long sitting.

- **Input.** The save has 41 answers, and storage has room for 60 more characters. Finish that week,
  and play all of the next without reloading. In the diary, erase Week 1. Reload.
- **Right answer.** Either Week 1's answers are gone, or the erasure is refused. README.md says that
  "an erased week never comes back", and that "an erasure that can't be saved is refused".
- **What it did.** It took Week 1 off the list, and didn't refuse. After the reload it offered "Carry
  on with Sunday", with the erased week's first 41 answers, one short of entering the diary again.

### For the owner to decide

- **Following the full-storage notice can lose answers.** After an evening it says "Erasing old weeks
  from your diary makes room", but that screen has no "My diary", and nor has play. Reloading to
  reach it lost the three unsaved answers. Erasing from a second tab lost both unsaved answers in two
  tries of four, when a finished week was also waiting for room.
- **The diary can tell a player that they borrow when they never do.** README.md gives this limit.
  Ten weeks of a player who holds three windows and guesses the rest gave Sunday 16% borrowed. Ten of
  pure guessing gave Sunday 24/31/45, though "All together" was 0/0/100. The diary warns that
  borrowing and guessing are hard to tell apart, but the ending and its copied result don't.
- **"The crowd seems to cost you windows" can be a false alarm,** as README.md says. It came up in 1
  of 40 one-week diaries of a player who's the same every evening.
- **A very long diary is slow to open, and as slow again after each erasure.** With 700 weeks, near
  what storage holds, those took 10 and 12 seconds. Play wasn't slowed.

### What was tried

All of it was on the built site in Chromium. Apart from the above, nothing was wrong.

- **Play.** A whole week by mouse, and one by touch, each checked against what was saved. Double
  clicks and taps on the buttons of play and the diary, presses on a week's card, and 17 sizes of
  window from 320 by 480 to 2560 by 1300.
- **The proved rules.** In 1,000 Sunday glimpses from one save, the last answer's window was never
  lit, and each of the other 41 was outlined. The eight lights were asked about 117 to 134 times each.
  No scene came twice, and the drawn colors were 30° apart, to within a degree of rounding. No shares
  showed on the nights before the 24th answer.
- **The estimate.** A separate version, written from README.md, agreed to within rounding on 42 and
  420 answers from nine kinds of player, among them one who always picks the same color, and one who
  picks the opposite.
- **Tabs and storage.** Going Back to a page after another tab had played and erased, a frozen tab,
  leaving during a glimpse, a dialog left open while another tab played on, and four tabs opening an
  old finished save at once. Storage that's turned off, cleared or full, and a save that's cut short
  or damaged while a tab is open. Two answers in the same millisecond left one, as README.md allows.

## 2027-01-09, a second review, of 7fbbc0a

Two more bugs, which both need a larger font in the browser's settings and a small or zoomed window.
None was found at the default font. The code hasn't changed since the review above, so its three bugs
are still open, and they matter more than these.

### Bugs, worst first

The font is Chromium's own setting, `default_font_size`: 16 px by default, 20 for "Large" and 24 for
"Very large". Sizes are of the page, in CSS pixels.

**1. With a larger font, a press on the wheel can save a color that the player was changing.**

- **Input.** The font is 24 px, and the page is 853 by 390, about what a small laptop has at 150%
  zoom. Begin a week, and wait for the question. Press the ring, and then press the middle of the
  ring's band on the opposite side, to change the pick.
- **Right answer.** The pick moves, and nothing is saved yet. README.md says "Press or drag on the
  wheel, and then press its hub". That's what happens at 16 px.
- **What it did.** At 8 of 12 places round the ring, the second press saved the first pick as the
  answer, about 180° from the color that was pressed. It counts in the shares, and can't be taken
  back. The wheel was 102 px wide, with "That's it" spilling over the ring.
- At 844 by 320, a 20 px font did the same at 6 of 12 places, and a 24 px font left a wheel of 32 px.
  At 1280 by 650, all three fonts were fine.

**2. With a very large font, the building shrinks to a speck, or isn't there at all.**

- **Input.** The font is 24 px, and the page is 640 by 600, about half of a small laptop's screen.
  The save has 36 answers. Press "Carry on with Sunday" and "Look up".
- **Right answer.** Eight lit windows can be seen, and then one is outlined, as SPEC.md says. At 16 px
  each window is 21 px wide. The project's own test asks for windows that are "big enough to use, and
  in view, in a window of any shape".
- **What it did.** The panel took nearly the whole page. The building was in the bottom left corner,
  with windows 2 px wide. At 683 by 650 they were 6 px, and at 600 by 530 there was no building. The
  page still said "Watch the building" and asked its question, so every answer would be a guess.

### For the owner to decide

- **The diary misses a crowd that only widens the blur.** A player whose blur grows from 10° on Monday
  to 30° on Sunday, and who never borrows or guesses, was told "No clear cost from the crowd" in 20 of
  20 ten-week diaries. From 8° to 40°, it was 19 of 20. That follows the rule, but the rows have no
  "give or take", so nothing in "By crowd" shows that Sunday's misses are three times Monday's.
  README.md doesn't give this limit.
- **A drag whose release never arrives goes on with no button held.** The pick then moved 110° with
  the mouse. The release was left out by hand. A context menu may do the same, but that wasn't seen.
- **In high-contrast mode (forced colors), the bars are invisible,** and so are their keys and the
  week's progress marks. So "By crowd" has no picture. The figures, windows and wheel still show.
- **On a phone, results are out of sight.** At 375 by 553, choosing a room outlines it, but its replay
  is wholly below the screen. Thursday night opens scrolled down, past the whole building.
- **The browser's Back leaves the site** from a week in the diary, and doesn't return to the list.
- **Two gaps that README.md names are as it says.** A damaged week's notice can never be cleared from
  the page, and a reload skips a hard question without a trace.

### What was tried

All of it was on the built site in Chromium, some with the glimpses sped up. Phones and forced colors
were emulated. Apart from the above, nothing was wrong.

- **Input.** A whole week by keyboard alone, checked against what was saved, and erasing a week by
  keyboard. Wide fingertips at the ring's inner edge on six phone sizes, a second mouse button during
  a drag, and copying the result to the real clipboard.
- **The browser's settings.** Larger fonts in over 20 sizes of window, starting a week from a scrolled
  page, and Arabic, Turkish and German locales. With the processor 20 times slower, the lights were
  still on for 1.5 seconds.
- **Three windows taking turns,** for 7,100 random steps with reloads and open dialogs, in which 34
  weeks were finished and 7 erased. After each step, storage and every open diary matched a separate
  record, and no window was asked about twice running. Storage was never full in those runs.
- **Storage.** A save that's damaged twice keeps both old texts, and one that's damaged while storage
  is full isn't overwritten. The notice of a failed save hides no window. A diary of 100 weeks that's
  open in another window isn't worked out again until a week is finished.
- **The rooms of 300 simulated weeks.** For two kinds of player who remember something, no pick within
  5° was drawn as swapped or blank, and no swapped room's pick was nearest the true color.
