// What's kept, and what the page says, when storage has no room.
import json
import test_tabs { css, open_blank_tab, open_tab, wait }

import ./helpers { fading_week, week_of }
import ./play_helpers {
  answer_question, carry_on_and_finish_week, play_next_glimpse, start_playing, wait_and_click,
  watch_and_answer,
}
import ./screen_helpers { answer_count, has_notice, listed_weeks, warns_of_storage }
import ./storage_helpers { filed_weeks, numbers_filed, open_after, open_with, picks_of, saved_week }

with test_tabs

test "the game goes on when the browser's storage is full" {
  tab = start_playing()
  tab.set_storage_full(true)
  watch_and_answer(tab)
  tab.click("Next")
  watch_and_answer(tab)
  expect answer_count(tab) == 2
}

test "play says once that a save has failed, among its own words, until one succeeds" {
  tab = open_with(week_of(8, picks: [0]))
  tab.set_storage_full(true)
  _ = play_next_glimpse(tab)
  expect tab.texts(css(".caption, [role=alert]"))
    == ["This browser's storage is full, or turned off. New answers may not be kept."]

  tab.set_storage_full(false)
  _ = play_next_glimpse(tab)
  expect tab.has_text(css(".caption"), "The little squares") and not warns_of_storage(tab)
}

test "a week that's finished while storage is full is listed, and is filed once there's room" {
  tab = open_after([fading_week(), week_of(41, picks: [0])])
  expect not has_notice(tab, "storage is full")
  tab.set_storage_full(true)
  carry_on_and_finish_week(tab)
  tab.click("Next")
  expect has_notice(tab, "storage is full") and saved_week(tab).answers.size == 41
  tab.click("My diary")
  expect has_notice(tab, "storage is full") and listed_weeks(tab).size == 2

  wait_and_click(tab, ["Back", "Start a new week", "Look up"])
  wait(4s)
  tab.set_storage_full(false)
  answer_question(tab)
  tab.reload()
  expect numbers_filed(tab) == [1, 2] and saved_week(tab).answers.size == 1
  expect not has_notice(tab, "storage is full")
}

test "a last answer that couldn't be saved is asked for again, and its week is filed once" {
  tab = open_with(week_of(41, picks: [0]))
  tab.set_storage_full(true)
  carry_on_and_finish_week(tab)
  tab.set_storage_full(false)
  tab.reload()
  carry_on_and_finish_week(tab)
  expect filed_weeks(tab) == [(1, saved_week(tab))]
}

test "an old save that there's no room to file outlasts a new week, and an erasure that fails" {
  tab = open_blank_tab()
  tab.store(:local, "week", json.encode(fading_week()))
  tab.set_storage_full(true)
  tab.visit("/")
  expect has_notice(tab, "storage is full")
  for button in ["My diary", "Erase Week 1", "Erase it"] { tab.click(button) }
  expect tab.is_visible("Week 1 couldn't be erased, since storage is full.")
  expect listed_weeks(tab) == ["Week 1: 60/0/40"]

  for button in ["Back", "Start a new week"] { tab.click(button) }
  expect tab.is_visible("Monday evening")
  tab.set_storage_full(false)
  tab.reload()
  expect filed_weeks(tab) == [(1, fading_week())]
}

test "a tab that couldn't save takes up another tab's answer, and saves the rest of its week" {
  tab = open_after([fading_week(), week_of(36, picks: [0])])
  tab.set_storage_full(true)
  _ = play_next_glimpse(tab)
  expect warns_of_storage(tab)

  tab.set_storage_full(false)
  other = open_tab("/")
  var picks = List.filled(36, 0) + [play_next_glimpse(other)]
  other.close()
  expect tab.is_visible("Carry on with Sunday") and not warns_of_storage(tab)

  for _ in 0..5 { picks.push(play_next_glimpse(tab)) }
  tab.reload()
  tab.click("My diary")
  expect tab.texts(css(".cards h3")) == ["Week 2", "Week 1"]
  expect picks_of(filed_weeks(tab)[1].1) == picks
}

test "a tab that couldn't save builds on a save that came while it was still full, or unheard" {
  tab = open_with(week_of(36, picks: [0]))
  tab.set_storage_full(true)
  _ = play_next_glimpse(tab)
  tab.set_storage_full(each(true, false))
  tab.store(:local, "week", json.encode(week_of(38, picks: [90])), is_heard: each(true, false))
  tab.set_storage_full(false)
  picked = play_next_glimpse(tab)
  expect picks_of(saved_week(tab)) == List.filled(38, 90) + [picked] and not warns_of_storage(tab)
}

test "a tab that couldn't save keeps its week if the save is then damaged or removed" {
  tab = open_with(week_of(36, picks: [0]))
  tab.set_storage_full(true)
  first = play_next_glimpse(tab)
  tab.set_storage_full(each(true, false))
  found: Text? = if each(true, false) { "damaged" } else { none }
  tab.store(:local, "week", found, is_heard: each(true, false))
  tab.set_storage_full(false)
  second = play_next_glimpse(tab)
  expect picks_of(saved_week(tab)) == List.filled(36, 0) + [first, second]
  expect tab.stored(:local, "week.unread") == found and not warns_of_storage(tab)
}
