import test_tabs { css, open_tab, wait }

import ./helpers { exact_week, fading_week, week_of }
import ./play_helpers { carry_on_and_finish_week }
import ./storage_helpers { filed_weeks, open_with, saved_week, store_answers }

with test_tabs

test "a finished week from before the diary is filed as Week 1, once, and stays on show" {
  tab = open_with(fading_week())
  other = open_tab("/")
  for _ in 0..3 {
    tab.reload()
    expect filed_weeks(tab) == [(1, fading_week())]
  }

  expect [tab, other].all(it => it.is_visible("The building you remember"))
}

test "a week is filed with its 42nd answer, and not before" {
  tab = open_with(week_of(41, picks: [0]))
  other = open_tab("/")
  expect filed_weeks(tab).is_empty()
  carry_on_and_finish_week(tab)
  expect tab.is_visible("Next") and other.is_visible("The building you remember")
  finished = saved_week(tab)
  expect filed_weeks(tab) == [(1, finished)]
  tab.reload()
  expect filed_weeks(tab) == [(1, finished)]
}

test "when two tabs ask the last question, the week is filed once" {
  tabs = [open_with(week_of(41, picks: [0])), open_tab("/")]
  for button in ["Carry on with Sunday", "Look up"] {
    for tab in tabs { tab.click(button) }
    wait(4s)
  }

  for key in ["right", "enter"] {
    for tab in tabs { tab.press(key) }
  }

  expect filed_weeks(tabs[0]) == [(1, saved_week(tabs[0]))]
}

test "a tab that hasn't heard of the next week doesn't erase its answers without a yes" {
  tab = open_with(fading_week())
  first = open_tab("/", browser: "another")
  first.store(:local, "week", json.encode(fading_week()))
  first.click("Start a new week")
  store_answers(first, week_of(3, picks: [0]))

  tab.store(:local, "week", first.stored(:local, "week"), is_heard: false)
  tab.click("Start a new week")
  wait(1s)
  expect tab.is_visible("This erases your 3 answers.")
  tab.click("Cancel")
  expect saved_week(tab).answers.size == 3 and tab.is_visible("Carry on with Monday")
  expect filed_weeks(tab) == [(1, fading_week())]
}

test "when two tabs both move on from a week, neither asks" {
  tab = open_with(fading_week())
  tab.store(:local, "week", `{"answers":[],"last_number":1}`, is_heard: false)
  tab.click("Start a new week")
  expect tab.is_visible("Monday evening") and tab.count(css("dialog")) == 0
  expect filed_weeks(tab) == [(1, fading_week())]
}

test "a damaged save costs the diary no week, and no number is used again" {
  tab = open_with(exact_week())
  tab.store(:local, "week", "damaged")
  tab.reload()
  expect tab.is_visible("Your saved week couldn't be read, so this one starts afresh.")
  tab.store(:local, "week", none)
  store_answers(tab, week_of(41, picks: [0]))
  carry_on_and_finish_week(tab)
  expect filed_weeks(tab) == [(1, exact_week()), (2, saved_week(tab))]
}
