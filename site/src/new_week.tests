// Giving up a week or moving on from one, whatever another tab does meanwhile.
import json
import test_tabs { BrowserTab, css, open_tab, wait }

import ./helpers { Player, fading_week, week_of }
import ./play_helpers { answer_question, watch }
import ./screen_helpers { answer_count }
import ./storage_helpers { filed_weeks, open_with, saved_week, store_answers }

with test_tabs

type Answers = Int where 2 <= it <= 42
type Unfinished = Int where 2 <= it <= 41

// Another tab's week may have as many answers as this one's, and still be a different week.
type Move = yes | no | other_tab_saves(answers: Answers, is_same_week: Bool, is_heard: Bool)

fn expect_moved_on(tab: BrowserTab, finished: Week) {
  expect saved_week(tab).answers.is_empty() and tab.is_visible("Monday evening")
  expect filed_weeks(tab).last()?.1 == finished
}

test "a yes erases just the week that its question counted, whatever another tab does" (
  first: Unfinished,
  moves: [Move; 5],
) {
  set_time_limit(300s)
  var saved = week_of(first, picks: [0])
  var counted = copy saved, known = copy saved
  tab = open_with(saved)
  tab.click("Start a new week")
  for move in moves {
    wait(1s)
    expect saved_week(tab) == saved
    expect tab.is_visible("This erases your {counted.answers.size} answers.")
    match move {
      :other_tab_saves(answers, is_same_week, is_heard) => {
        saved = week_of(answers, picks: [if is_same_week { 0 } else { 90 }])
        tab.store(:local, "week", json.encode(saved), is_heard: is_heard)
        if is_heard { known = saved }
      }
      :no => {
        tab.click("Cancel")
        wait(1s)
        tab.click("Start a new week")
        if known.is_over() { known = saved }
        if known.is_over() { return expect_moved_on(tab, saved) }
        counted = known
      }
      :yes => {
        tab.click("Erase and start")
        if counted == saved {
          expect saved_week(tab).answers.is_empty() and tab.is_visible("Monday evening")
          return
        }

        if saved.is_over() { return expect_moved_on(tab, saved) }
        (counted, known) = (saved, saved)
      }
    }
  }

  expect saved_week(tab) == saved
}

test "one yes is enough, even if the last answer couldn't be saved or the save is damaged" {
  tab = open_with(week_of(11, picks: [0]))
  is_full = each(true, false)
  tab.set_storage_full(is_full)
  tab.click("Carry on with Tuesday")
  tab.click("Look up")
  _ = watch(tab)
  answer_question(tab)
  tab.click("Next")
  if not is_full { tab.store(:local, "week", "damaged") }

  tab.click("Start a new week")
  expect tab.is_visible("This erases your 12 answers.")
  tab.click("Erase and start")
  expect tab.is_visible("Monday evening")
}

test "a new week is only started once that's confirmed" {
  tab = open_with(Player {}.play(14, seed: 1))
  tab.click("Start a new week")
  expect tab.is_visible("This erases your 14 answers.")
  tab.click("Cancel")
  expect tab.is_visible("Carry on with Wednesday")

  tab.click("Start a new week")
  tab.click("Erase and start")
  expect tab.is_visible("Monday evening") and answer_count(tab) == 0
}

test "Cancel or Escape keeps the saved week, and a yes erases it" {
  so_far = Player {}.play(each(14, 41), seed: 1)
  tab = open_with(so_far)
  tab.click("Start a new week")
  if each(true, false) { tab.click("Cancel") } else { tab.press("escape") }
  wait(1s)
  expect saved_week(tab) == so_far

  tab.click("Start a new week")
  tab.click("Erase and start")
  expect saved_week(tab).answers.is_empty()
}

type Stop = looking_up | lit | dark | asking | revealed | nightfall

// Plays Tuesday's last glimpse as far as `stop`.
fn play_until(stop: Stop) -> BrowserTab {
  tab = open_with(Player {}.play(11, seed: 1))
  tab.click("Carry on with Tuesday")
  tab.click("Look up")
  wait(match stop {
    :looking_up => 100ms
    :lit => 1s
    :dark => 2.5s
    else => 4s
  })

  if stop is :revealed | :nightfall { answer_question(tab) }
  if stop == :nightfall { tab.click("Next") }
  tab
}

test "a yes doesn't erase answers that another tab gave while the question was open" {
  tab = if each(true, false) {
    play_until(:nightfall)
  } else {
    open_with(Player {}.play(12, seed: 1))
  }

  wait(1s)
  tab.click("Start a new week")
  expect tab.is_visible("This erases your 12 answers.")
  later = Player {}.play(30, seed: 1)
  tab.store(:local, "week", json.encode(later))
  tab.click("Erase and start")
  wait(1s)
  expect saved_week(tab) == later and tab.is_visible("This erases your 30 answers.")

  tab.click("Erase and start")
  expect saved_week(tab).answers.is_empty() and tab.is_visible("Monday evening")
}

test "a yes doesn't erase answers that another tab gave unheard" {
  tab = open_with(Player {}.play(12, seed: 1))
  tab.click("Start a new week")
  later = Player {}.play(30, seed: 1)
  tab.store(:local, "week", json.encode(later), is_heard: false)
  tab.click("Erase and start")
  wait(1s)
  expect saved_week(tab).answers.size == 30 and tab.is_visible("This erases your 30 answers.")
}

test "when another tab starts a new week, nothing of the old one comes back" {
  set_time_limit(120s)
  tab = play_until(Stop.all[each(0..6)])
  other = open_tab("/")
  other.click("Start a new week")
  other.click("Erase and start")
  wait(5s)
  expect tab.is_visible("Begin on Monday") and saved_week(tab).answers.is_empty()

  tab.click("Begin on Monday")
  wait(1s)
  tab.click("Look up")
  expect watch(tab).size == 2
  answer_question(tab)
  expect saved_week(other).answers.size == 1
}

test "a tab that hasn't heard of the next week doesn't erase its answers without a yes" {
  tab = open_with(fading_week())
  first = open_tab("/", browser: "another")
  first.store(:local, "week", json.encode(fading_week()))
  first.click("Start a new week")
  store_answers(first, week_of(3, picks: [0]))

  tab.store(:local, "week", first.stored(:local, "week"), is_heard: false)
  tab.click("Start a new week")
  wait(1s)
  expect tab.is_visible("This erases your 3 answers.")
  tab.click("Cancel")
  expect saved_week(tab).answers.size == 3 and tab.is_visible("Carry on with Monday")
  expect filed_weeks(tab) == [(1, fading_week())]
}

test "when two tabs both move on from a week, neither asks" {
  tab = open_with(fading_week())
  tab.store(:local, "week", `{"answers":[],"last_number":1}`, is_heard: false)
  tab.click("Start a new week")
  expect tab.is_visible("Monday evening") and tab.count(css("dialog")) == 0
  expect filed_weeks(tab) == [(1, fading_week())]
}
