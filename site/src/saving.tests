// What's saved and filed when nothing goes wrong. The saving_*.tests files try other tabs, and full
// or damaged storage. Crashes are in backup.tests, giving up a week is in new_week.tests, and
// erasing one from the diary is in erasing.tests.
import test_tabs { open_tab }

import ./helpers { fading_week, week_of }
import ./play_helpers { carry_on_and_finish_week, start_playing, watch, watch_and_answer }
import ./screen_helpers { answer_count }
import ./storage_helpers { filed_weeks, open_with, saved_week }

with test_tabs

test "answers outlast a reload, and a question that wasn't answered is dropped" {
  tab = start_playing()
  watch_and_answer(tab)
  tab.click("Next")
  _ = watch(tab)
  tab.reload()
  tab.click("Carry on with Monday")
  expect answer_count(tab) == 1 and tab.is_visible("Look up")
}

test "a week is filed with its 42nd answer, and not before" {
  tab = open_with(week_of(41, picks: [0]))
  other = open_tab("/")
  expect filed_weeks(tab).is_empty()
  carry_on_and_finish_week(tab)
  expect tab.is_visible("Next") and other.is_visible("The building you remember")
  finished = saved_week(tab)
  expect filed_weeks(tab) == [(1, finished)]
  tab.reload()
  expect filed_weeks(tab) == [(1, finished)]
}

test "a finished week from before the diary is filed as Week 1, once, and stays on show" {
  tab = open_with(fading_week())
  other = open_tab("/")
  for _ in 0..3 {
    tab.reload()
    expect filed_weeks(tab) == [(1, fading_week())]
  }

  expect [tab, other].all(it => it.is_visible("The building you remember"))
}
