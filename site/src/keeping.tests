// What's kept, and what stays erased, when storage fails.
import json
import random
import test_tabs { BrowserTab, css, open_blank_tab, open_tab, wait }

import ./helpers { exact_week, week_of }
import ./play_helpers { play_next_glimpse, wait_and_click }
import ./screen_helpers { warns_of_storage }
import ./storage_helpers {
  Texts, filed_weeks, leave_room, open_after, open_after_crash, picks_of, saved_week, stored_texts,
}
import ./week { Week }

with test_tabs

// A plain record of the picks that should be stored, or that a tab should have.
data Record { diary: List<(Int, List<Int>)>, last_number: Int, picks: List<Int> }

fn Record.answer(edit self, picked: Int) {
  if @picks.size == 42 { @picks.clear() }
  @picks.push(picked)
  if @picks.size < 42 { return }
  @last_number += 1
  @diary.push((@last_number, copy @picks))
}

// Returns the erased week's number.
fn Record.erase(edit self, index: Int) -> Int {
  (number, _) = @diary.remove(index)
  if number == @last_number and @picks.size == 42 { @picks.clear() }
  number
}

fn stored_record(tab: BrowserTab, last_number: Int) -> Record {
  diary = filed_weeks(tab).map(filed => (filed.0, picks_of(filed.1)))
  Record { diary, last_number, picks: picks_of(saved_week(tab)) }
}

// Whether the tab has this many answers, as far as its screen says.
fn shows(tab: BrowserTab, answers: Int) -> Bool {
  if tab.count(css(".pips")) > 0 { return tab.count(css(".pips .done")) == answers }
  tab.is_visible(match answers {
    0 => "Begin on Monday"
    42 => "The building you remember"
    else => "Carry on with {week.evening_of(answers).title}"
  })
}

type Move = answer | answer_while_full | give_up | erase | reload | crash

const moves: List<Move> = [
  :answer, :answer, :answer, :answer_while_full, :answer_while_full, :give_up, :erase, :reload,
  :crash, :crash,
]

test "whatever failed before, what's done with room reaches the other tab, and outlasts a crash" {
  set_time_limit(300s)
  var rng = random.new(each(0..12))
  var tabs = [open_after([exact_week(), week_of(40, picks: [0])]), open_tab("/")]
  var stored = stored_record(tabs[0], last_number: 1)
  var known = [copy stored, copy stored], has_failed = [false, false], history = List<Texts>()
  for _ in 0..14 {
    (move, i) = (moves[rng.below(moves.size)], rng.below(2))
    tab = tabs[i]
    history.push(stored_texts(tab))
    match move {
      :answer | :answer_while_full => {
        tab.set_storage_full(move == :answer_while_full)
        known[i].answer(play_next_glimpse(tab))
        tab.set_storage_full(false)
      }
      :give_up => {
        if known[i].picks.size is 0 | 42 or not tab.is_visible("Start a new week") { continue }
        wait_and_click(tab, ["Start a new week", "Erase and start"])
        known[i].picks.clear()
      }
      :erase => {
        // An erasure has the other tab try its save again, which the record doesn't follow.
        if has_failed[1 - i] or not tab.is_visible("My diary") { continue }
        number = known[i].erase(rng.below(known[i].diary.size))
        wait_and_click(tab, ["My diary", "Erase Week {number}", "Erase it"])
        if tab.is_visible("Back") { wait_and_click(tab, ["Back"]) }
      }
      :reload => {
        tab.reload()
        known[i] = stored
      }
      :crash => {
        wait(5s)
        for it in tabs { it.close() }
        tabs = [open_after_crash(history[rng.below(history.size)]), open_tab("/")]
        (known, has_failed) = ([copy stored, copy stored], [false, false])
      }
    }

    has_failed[i] = move == :answer_while_full
    if not has_failed[i] and known[i] != stored {
      stored = known[i]
      (known[1 - i], has_failed[1 - i]) = (stored, false)
    }

    expect stored_record(tabs[0], stored.last_number) == stored
    for j in 0..2 {
      expect shows(tabs[j], known[j].picks.size) and warns_of_storage(tabs[j]) == has_failed[j]
    }
  }
}

// Says yes to the question about erasing a week. Returns false if the page refused, and said so.
fn erases(tab: BrowserTab, number: Int) -> Bool {
  wait_and_click(tab, ["Erase it"])
  is_refused = tab.screen().contains("Week {number} couldn't be erased")

  // The refusal has to go, or it would be taken for the next.
  wait(10s)
  not is_refused
}

// Whether a reload finds any answer of this week, in the diary or in the week in progress.
fn comes_back(tab: BrowserTab, erased: Week) -> Bool {
  tab.reload()
  wait(1s)
  found = filed_weeks(tab).map(filed => filed.1) + [saved_week(tab)]
  found.any(it => it.answers.any(given => erased.answers.has(given)))
}

// The first week is filed, and the second is in a save from before there were numbers.
fn open_with_no_room(first: Week, second: Week) -> BrowserTab {
  tab = open_blank_tab()
  tab.store(:local, "diary/1", json.encode(first))
  tab.store(:local, "week", json.encode(second))
  leave_room(tab, 0)
  tab.visit("/")
  tab
}

test "however little room there is, an erasure is refused, or none of its answers comes back" {
  set_time_limit(600s)
  weeks = [week_of(42, picks: [90]), week_of(42, picks: [180])]
  (number, stored, later_weeks) = each((1, 41, 1), (2, 40, 0), (2, 41, 1), (2, 42, 0), (2, 42, 1))
  tab = open_with_no_room(weeks[0], week_of(stored, picks: [180]))
  for _ in stored..42 * (1 + later_weeks) { _ = play_next_glimpse(tab) }
  if tab.is_visible("Next") { wait_and_click(tab, ["Next"]) }
  wait_and_click(tab, ["My diary"])
  listed = tab.texts(css(".cards h3"))
  for room in [0, 10, 20, 60, 200, 600, 20000] {
    leave_room(tab, room)
    wait_and_click(tab, ["Erase Week {number}"])
    if erases(tab, number) {
      expect not comes_back(tab, weeks[number - 1])
      return
    }

    expect tab.texts(css(".cards h3")) == listed
  }

  panic("it was refused with plenty of room")
}

test "an unsaved week isn't called erased if another tab has meanwhile carried on with it" {
  tab = open_after([exact_week(), week_of(40, picks: [180])])
  tab.set_storage_full(true)
  for _ in 0..2 { _ = play_next_glimpse(tab) }
  wait_and_click(tab, ["Next", "My diary", "Erase Week 2"])
  tab.set_storage_full(false)
  theirs = week_of(41, picks: [180])
  tab.store(:local, "week", json.encode(theirs), is_heard: each(true, false))
  expect not erases(tab, 2)
  expect saved_week(tab) == theirs and tab.stored(:local, "diary/2") is none
}
