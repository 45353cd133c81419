// Erasing a week from the diary, with room in storage and without.
import json
import test_tabs { BrowserTab, css, open_blank_tab, open_tab, wait }

import ./helpers { exact_week, fading_week, swapping_week, week_of }
import ./play_helpers { carry_on_and_finish_week, play_next_glimpse, wait_and_click }
import ./screen_helpers { all_together, crowd_rows, listed_weeks }
import ./storage_helpers {
  filed_weeks, leave_room, numbers_filed, open_after, open_with, saved_week, store_answers,
}
import ./week { Week }

with test_tabs

fn erase(tab: BrowserTab, number: Int) {
  tab.click("Erase Week {number}")
  tab.click("Erase it")
  wait(1s)
}

test "erasing the week just finished needs a yes, leads to the first screen and frees no number" {
  (f, s) = (fading_week(), swapping_week())
  tab = open_after([f, s, f, f])
  tab.click("My diary")
  before = (tab.screen(), tab.stored(:local, "week"), filed_weeks(tab))
  tab.click("Erase Week 4")
  expect tab.is_visible("Erase Week 4?")
  if each(true, false) { tab.click("Cancel") } else { tab.press("escape") }
  wait(1s)
  expect (tab.screen(), tab.stored(:local, "week"), filed_weeks(tab)) == before

  erase(tab, 4)
  for _ in 0..2 {
    expect tab.is_visible("Begin on Monday")
    tab.click("My diary")
    expect listed_weeks(tab) == ["Week 3: 60/0/40", "Week 2: 53/46/1", "Week 1: 60/0/40"]
    rows = crowd_rows(tab)
    expect rows.size == 3 and rows[0] == "Mon–Tue (2 to 3 residents, 36 answers): 83/16/1"
    expect all_together(tab) == "3 weeks, 126 answers: 56/7/37"
    tab.reload()
  }

  store_answers(tab, week_of(41, picks: [0]))
  carry_on_and_finish_week(tab)
  expect numbers_filed(tab) == [1, 2, 3, 5]
}

test "erasing an older week changes no other, here or in a tab that has it open" {
  tab = open_after([fading_week(), swapping_week(), exact_week(), week_of(8, picks: [0])])
  other = open_tab("/")
  for button in ["My diary", "Open Week 2"] { other.click(button) }
  tab.click("My diary")
  erase(tab, 2)
  for it in [tab, other] {
    expect listed_weeks(it) == ["Week 3: 100/0/0", "Week 1: 60/0/40"]
  }

  expect tab.is_focused(css(".cards"))

  for number in [1, 3] { erase(tab, number) }
  expect other.is_visible("Finish a week, and it'll be here.")
  tab.click("Back")
  expect tab.is_visible("Carry on with Tuesday") and not tab.is_visible("My diary")
}

test "an erased week doesn't come back from a save that still holds it" {
  tab = open_with(week_of(41, picks: [0]))
  carry_on_and_finish_week(tab)
  if each(true, false) { tab.click("Next") }

  // Another tab erases it, and is closed before it has changed the save.
  tab.store(:local, "diary/1", "erased")
  for _ in 0..2 {
    expect tab.is_visible("Begin on Monday") and not tab.is_visible("My diary")
    tab.reload()
  }
}

test "erasing a week is refused while storage would go on holding its first 41 answers" {
  set_time_limit(300s)
  tab = open_with(week_of(41, picks: [0]))
  leave_room(tab, 60)
  for _ in 0..43 { _ = play_next_glimpse(tab) }
  for button in ["Next", "My diary", "Erase Week 1", "Erase it"] { tab.click(button) }
  expect tab.is_visible("Week 1 couldn't be erased, since storage is full.")
  expect tab.texts(css(".cards h3")) == ["Week 2", "Week 1"]
}

// Says yes to the question about erasing a week. Returns false if the page refused, and said so.
fn is_erased_after_yes(tab: BrowserTab, number: Int) -> Bool {
  wait_and_click(tab, ["Erase it"])
  is_refused = tab.screen().contains("Week {number} couldn't be erased")

  // The refusal has to go, or it would be taken for the next.
  wait(10s)
  not is_refused
}

// Whether a reload finds any answer of this week, in the diary or in the week in progress.
fn comes_back(tab: BrowserTab, erased: Week) -> Bool {
  tab.reload()
  wait(1s)
  found = filed_weeks(tab).map(filed => filed.1) + [saved_week(tab)]
  found.any(it => it.answers.any(given => erased.answers.has(given)))
}

// The first week is filed, and the second is in a save from before there were numbers.
fn open_with_no_room(first: Week, second: Week) -> BrowserTab {
  tab = open_blank_tab()
  tab.store(:local, "diary/1", json.encode(first))
  tab.store(:local, "week", json.encode(second))
  leave_room(tab, 0)
  tab.visit("/")
  tab
}

test "however little room there is, an erasure is refused, or none of its answers comes back" {
  set_time_limit(600s)
  weeks = [week_of(42, picks: [90]), week_of(42, picks: [180])]
  (number, stored, later_weeks) = each((1, 41, 1), (2, 40, 0), (2, 41, 1), (2, 42, 0), (2, 42, 1))
  tab = open_with_no_room(weeks[0], week_of(stored, picks: [180]))
  for _ in stored..42 * (1 + later_weeks) { _ = play_next_glimpse(tab) }
  if tab.is_visible("Next") { wait_and_click(tab, ["Next"]) }
  wait_and_click(tab, ["My diary"])
  listed = tab.texts(css(".cards h3"))
  for room in [0, 10, 20, 60, 200, 600, 20000] {
    leave_room(tab, room)
    wait_and_click(tab, ["Erase Week {number}"])
    if is_erased_after_yes(tab, number) {
      expect not comes_back(tab, weeks[number - 1])
      return
    }

    expect tab.texts(css(".cards h3")) == listed
  }

  panic("it was refused with plenty of room")
}

test "an unsaved week isn't called erased if another tab has meanwhile carried on with it" {
  tab = open_after([exact_week(), week_of(40, picks: [180])])
  tab.set_storage_full(true)
  for _ in 0..2 { _ = play_next_glimpse(tab) }
  wait_and_click(tab, ["Next", "My diary", "Erase Week 2"])
  tab.set_storage_full(false)
  theirs = week_of(41, picks: [180])
  tab.store(:local, "week", json.encode(theirs), is_heard: each(true, false))
  expect not is_erased_after_yes(tab, 2)
  expect saved_week(tab) == theirs and tab.stored(:local, "diary/2") is none
}
