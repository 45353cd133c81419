import test_tabs { BrowserTab, css, open_tab, wait }

import ./helpers { exact_week, fading_week, mixed_picks, swapping_week, week_of }
import ./play_helpers { carry_on_and_finish_week }
import ./screen_helpers { all_together, crowd_rows, fill_of, listed_weeks, paint, shares_in }
import ./storage_helpers { filed_weeks, numbers_filed, open_after, open_with, store_answers }

with test_tabs

test "there's no diary until a week is finished" {
  tab = if each(true, false) { open_tab("/") } else { open_with(week_of(41, picks: [0])) }
  expect not tab.is_visible("My diary")
}

test "a finished week from before the diary is listed once, however often the page is reloaded" {
  tab = open_with(fading_week())
  for _ in 0..4 {
    tab.click("My diary")
    expect listed_weeks(tab) == ["Week 1: 60/0/40"]
    tab.reload()
  }
}

test "a week's card says that it opens, and then offers to erase it" {
  tab = open_with(fading_week())
  tab.click("My diary")
  expect tab.texts(css(".cards button")) == ["Open", "Erase"]
}

test "the newest week is listed first, and opens with its own picture, tabs and result" {
  tab = open_after([fading_week(), swapping_week()])
  tab.reload()
  tab.click("Copy my result")
  at_the_ending = tab.copied()
  tab.click("My diary")
  expect listed_weeks(tab) == ["Week 2: 53/46/1", "Week 1: 60/0/40"]
  expect [".sharp", ".swapped", ".blank"].map(kind => tab.count(css("[data-week='2'] {kind}")))
    == [21, 21, 0]
  expect fill_of(tab, "[data-week='1'] path:nth-child(6)") == paint(15)

  tab.click("Open Week 1")
  expect tab.texts(css("h2")) == ["Week 1"] and shares_in(tab, ".shares strong") == "60/0/40"
  tab.click("Copy my result")
  expect (tab.copied() else "").contains("60% slight blur")
  tab.click("Back to my diary")
  wait(1s)
  tab.click("Open Week 2")
  expect tab.texts(css(".tally span")) == ["21 sharp", "21 swapped", "0 blank"]
  expect tab.texts(css("[role=tab]")) == ["Shares", "Rooms", "Misses", "Method"]
  tab.click("Copy my result")
  expect tab.copied() == at_the_ending
}

test "a look at the diary leaves the week in progress alone, and abandoning that leaves the diary" {
  (f, s) = (fading_week(), swapping_week())
  tab = open_after([f, s, f, f, week_of(30, picks: [0])])
  before = tab.stored(:local, "week")
  for button in ["My diary", "Open Week 2", "Back to my diary", "Back"] {
    tab.click(button)
    wait(1s)
  }

  expect tab.is_visible("Carry on with Saturday") and tab.stored(:local, "week") == before
  tab.click("Start a new week")
  expect tab.is_visible("This erases your 30 answers.")
  tab.click("Erase and start")
  tab.reload()
  tab.click("My diary")
  expect listed_weeks(tab)
    == ["Week 4: 60/0/40", "Week 3: 60/0/40", "Week 2: 53/46/1", "Week 1: 60/0/40"]
}

test "the diary stays open while another tab plays, and gains the week that it finishes" {
  tab = open_with(fading_week())
  tab.click("My diary")
  other = open_tab("/")
  other.click("Start a new week")
  expect listed_weeks(tab) == ["Week 1: 60/0/40"]
  store_answers(other, exact_week())
  expect listed_weeks(tab) == ["Week 2: 100/0/0", "Week 1: 60/0/40"]
}

test "the diary can be read by keyboard, and the focus comes back to the week that was opened" {
  tab = open_after([fading_week(), week_of(42, mixed_picks)])
  tab.press_in("My diary", "enter")
  expect tab.is_focused(css("h1"))
  tab.press("tab")
  expect tab.is_focused("Open Week 2")
  tab.press("enter")
  expect tab.is_focused(css("h2", text: "Week 2"))
  tab.press_in("Back to my diary", "enter")
  expect tab.is_focused("Open Week 2")
  tab.press("shift+tab")
  tab.press("enter")
  expect tab.is_focused(css("h2", text: "The building you remember"))
}

fn erase(tab: BrowserTab, number: Int) {
  tab.click("Erase Week {number}")
  tab.click("Erase it")
  wait(1s)
}

test "erasing the week just finished needs a yes, leads to the first screen and frees no number" {
  (f, s) = (fading_week(), swapping_week())
  tab = open_after([f, s, f, f])
  tab.click("My diary")
  before = (tab.screen(), tab.stored(:local, "week"), filed_weeks(tab))
  tab.click("Erase Week 4")
  expect tab.is_visible("Erase Week 4?")
  if each(true, false) { tab.click("Cancel") } else { tab.press("escape") }
  wait(1s)
  expect (tab.screen(), tab.stored(:local, "week"), filed_weeks(tab)) == before

  erase(tab, 4)
  for _ in 0..2 {
    expect tab.is_visible("Begin on Monday")
    tab.click("My diary")
    expect listed_weeks(tab) == ["Week 3: 60/0/40", "Week 2: 53/46/1", "Week 1: 60/0/40"]
    rows = crowd_rows(tab)
    expect rows.size == 3 and rows[0] == "Mon–Tue (2 to 3 residents, 36 answers): 83/16/1"
    expect all_together(tab) == "3 weeks, 126 answers: 56/7/37"
    tab.reload()
  }

  store_answers(tab, week_of(41, picks: [0]))
  carry_on_and_finish_week(tab)
  expect numbers_filed(tab) == [1, 2, 3, 5]
}

test "erasing an older week changes no other, here or in a tab that has it open" {
  tab = open_after([fading_week(), swapping_week(), exact_week(), week_of(8, picks: [0])])
  other = open_tab("/")
  for button in ["My diary", "Open Week 2"] { other.click(button) }
  tab.click("My diary")
  erase(tab, 2)
  for it in [tab, other] {
    expect listed_weeks(it) == ["Week 3: 100/0/0", "Week 1: 60/0/40"]
  }

  expect tab.is_focused(css(".cards"))

  for number in [1, 3] { erase(tab, number) }
  expect other.is_visible("Finish a week, and it'll be here.")
  tab.click("Back")
  expect tab.is_visible("Carry on with Tuesday") and not tab.is_visible("My diary")
}

test "an erased week doesn't come back from a save that still holds it" {
  tab = open_with(week_of(41, picks: [0]))
  carry_on_and_finish_week(tab)
  if each(true, false) { tab.click("Next") }

  // Another tab erases it, and is closed before it has changed the save.
  tab.store(:local, "diary/1", "erased")
  for _ in 0..2 {
    expect tab.is_visible("Begin on Monday") and not tab.is_visible("My diary")
    tab.reload()
  }
}
