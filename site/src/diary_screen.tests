import test_tabs { css, open_tab, wait }

import ./helpers { exact_week, fading_week, mixed_picks, swapping_week, week_of }
import ./screen_helpers { fill_of, listed_weeks, paint, shares_in }
import ./storage_helpers { open_after, open_with, store_answers }

with test_tabs

test "there's no diary until a week is finished" {
  tab = if each(true, false) { open_tab("/") } else { open_with(week_of(41, picks: [0])) }
  expect not tab.is_visible("My diary")
}

test "a finished week from before the diary is listed once, however often the page is reloaded" {
  tab = open_with(fading_week())
  for _ in 0..4 {
    tab.click("My diary")
    expect listed_weeks(tab) == ["Week 1: 60/0/40"]
    tab.reload()
  }
}

test "a week's card says that it opens, and then offers to erase it" {
  tab = open_with(fading_week())
  tab.click("My diary")
  expect tab.texts(css(".cards button")) == ["Open", "Erase"]
}

test "the newest week is listed first, and opens with its own picture, tabs and result" {
  tab = open_after([fading_week(), swapping_week()])
  tab.reload()
  tab.click("Copy my result")
  at_the_ending = tab.copied()
  tab.click("My diary")
  expect listed_weeks(tab) == ["Week 2: 53/46/1", "Week 1: 60/0/40"]
  expect [".sharp", ".swapped", ".blank"].map(kind => tab.count(css("[data-week='2'] {kind}")))
    == [21, 21, 0]
  expect fill_of(tab, "[data-week='1'] path:nth-child(6)") == paint(15)

  tab.click("Open Week 1")
  expect tab.texts(css("h2")) == ["Week 1"] and shares_in(tab, ".shares strong") == "60/0/40"
  tab.click("Copy my result")
  expect (tab.copied() else "").contains("60% slight blur")
  tab.click("Back to my diary")
  wait(1s)
  tab.click("Open Week 2")
  expect tab.texts(css(".tally span")) == ["21 sharp", "21 swapped", "0 blank"]
  expect tab.texts(css("[role=tab]")) == ["Shares", "Rooms", "Misses", "Method"]
  tab.click("Copy my result")
  expect tab.copied() == at_the_ending
}

test "a look at the diary leaves the week in progress alone, and giving that up leaves the diary" {
  (f, s) = (fading_week(), swapping_week())
  tab = open_after([f, s, f, f, week_of(30, picks: [0])])
  before = tab.stored(:local, "week")
  for button in ["My diary", "Open Week 2", "Back to my diary", "Back"] {
    tab.click(button)
    wait(1s)
  }

  expect tab.is_visible("Carry on with Saturday") and tab.stored(:local, "week") == before
  tab.click("Start a new week")
  expect tab.is_visible("This erases your 30 answers.")
  tab.click("Erase and start")
  tab.reload()
  tab.click("My diary")
  expect listed_weeks(tab)
    == ["Week 4: 60/0/40", "Week 3: 60/0/40", "Week 2: 53/46/1", "Week 1: 60/0/40"]
}

test "the diary stays open while another tab plays, and gains the week that it finishes" {
  tab = open_with(fading_week())
  tab.click("My diary")
  other = open_tab("/")
  other.click("Start a new week")
  expect listed_weeks(tab) == ["Week 1: 60/0/40"]
  store_answers(other, exact_week())
  expect listed_weeks(tab) == ["Week 2: 100/0/0", "Week 1: 60/0/40"]
}

test "the diary can be read by keyboard, and the focus comes back to the week that was opened" {
  tab = open_after([fading_week(), week_of(42, mixed_picks)])
  tab.press_in("My diary", "enter")
  expect tab.is_focused(css("h1"))
  tab.press("tab")
  expect tab.is_focused("Open Week 2")
  tab.press("enter")
  expect tab.is_focused(css("h2", text: "Week 2"))
  tab.press_in("Back to my diary", "enter")
  expect tab.is_focused("Open Week 2")
  tab.press("shift+tab")
  tab.press("enter")
  expect tab.is_focused(css("h2", text: "The building you remember"))
}
