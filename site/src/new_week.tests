import json
import test_tabs { BrowserTab, wait }

import ./helpers { week_of }
import ./play_helpers { answer_question, watch }
import ./storage_helpers { filed_weeks, open_with, saved_week }

with test_tabs

type Answers = Int where 2 <= it <= 42
type Unfinished = Int where 2 <= it <= 41

// Another tab's week may have as many answers as this one's, and still be a different week.
type Move = yes | no | other_tab_saves(answers: Answers, is_same_week: Bool, is_heard: Bool)

fn expect_moved_on(tab: BrowserTab, finished: Week) {
  expect saved_week(tab).answers.is_empty() and tab.is_visible("Monday evening")
  expect filed_weeks(tab).last()?.1 == finished
}

test "a yes erases just the week that its question counted, whatever another tab does" (
  first: Unfinished,
  moves: [Move; 5],
) {
  set_time_limit(300s)
  var saved = week_of(first, picks: [0])
  var counted = copy saved, known = copy saved
  tab = open_with(saved)
  tab.click("Start a new week")
  for move in moves {
    wait(1s)
    expect saved_week(tab) == saved
    expect tab.is_visible("This erases your {counted.answers.size} answers.")
    match move {
      :other_tab_saves(answers, is_same_week, is_heard) => {
        saved = week_of(answers, picks: [if is_same_week { 0 } else { 90 }])
        tab.store(:local, "week", json.encode(saved), is_heard: is_heard)
        if is_heard { known = saved }
      }
      :no => {
        tab.click("Cancel")
        wait(1s)
        tab.click("Start a new week")
        if known.is_over() { known = saved }
        if known.is_over() { return expect_moved_on(tab, saved) }
        counted = known
      }
      :yes => {
        tab.click("Erase and start")
        if counted == saved {
          expect saved_week(tab).answers.is_empty() and tab.is_visible("Monday evening")
          return
        }

        if saved.is_over() { return expect_moved_on(tab, saved) }
        (counted, known) = (saved, saved)
      }
    }
  }

  expect saved_week(tab) == saved
}

test "one yes is enough, even if the last answer couldn't be saved or the save is damaged" {
  tab = open_with(week_of(11, picks: [0]))
  is_full = each(true, false)
  tab.set_storage_full(is_full)
  tab.click("Carry on with Tuesday")
  tab.click("Look up")
  _ = watch(tab)
  answer_question(tab)
  tab.click("Next")
  if not is_full { tab.store(:local, "week", "damaged") }

  tab.click("Start a new week")
  expect tab.is_visible("This erases your 12 answers.")
  tab.click("Erase and start")
  expect tab.is_visible("Monday evening")
}
