// What's kept, and what the page says, when the save or a diary week can't be read.
import json
import test_tabs { css, open_blank_tab, open_tab }

import ./helpers { Player, exact_week, fading_week, swapping_week, week_of }
import ./play_helpers { answer_question, carry_on_and_finish_week, watch }
import ./screen_helpers { all_together, has_notice, listed_weeks }
import ./storage_helpers { filed_weeks, open_after, open_with, saved_week, store_answers }
import ./week { Week }

with test_tabs

const unreadable_notice = "Your saved week couldn't be read, so this one starts afresh."

test "a damaged save gives a fresh start, says so until an answer is saved, and is set aside" {
  damaged = `{"answers":[{"picked":900}]}`
  tab = open_blank_tab()
  tab.store(:local, "week", damaged)
  tab.visit("/")
  expect tab.is_visible(unreadable_notice) and tab.is_visible("Begin on Monday")

  // A glimpse that isn't answered saves nothing.
  tab.click("Begin on Monday")
  tab.click("Look up")
  _ = watch(tab)
  tab.reload()
  expect tab.is_visible(unreadable_notice) and tab.is_visible("Begin on Monday")

  tab.click("Begin on Monday")
  tab.click("Look up")
  _ = watch(tab)
  answer_question(tab)
  tab.reload()
  expect tab.is_visible("Carry on with Monday") and not tab.is_visible(unreadable_notice)
  expect saved_week(tab).answers.size == 1 and tab.stored(:local, "week.unread") == damaged

  // The text that was set aside doesn't bring the notice back.
  tab.store(:local, "week", json.encode(Week()))
  tab.reload()
  expect tab.is_visible("Begin on Monday") and not tab.is_visible(unreadable_notice)
}

test "a first visit says nothing of an unreadable save" {
  tab = open_tab("/")
  expect tab.is_visible("Begin on Monday") and not tab.is_visible(unreadable_notice)
  tab.reload()
  expect not tab.is_visible(unreadable_notice)
}

test "a tab that still has its week doesn't say that it starts afresh when the save is damaged" {
  tab = open_with(Player {}.play(8, seed: 1))
  tab.store(:local, "week", "damaged")
  expect tab.is_visible("Carry on with Tuesday") and not tab.is_visible(unreadable_notice)
}

test "a damaged save costs the diary no week, and no number is used again" {
  tab = open_with(exact_week())
  tab.store(:local, "week", "damaged")
  tab.reload()
  expect tab.is_visible("Your saved week couldn't be read, so this one starts afresh.")
  tab.store(:local, "week", none)
  store_answers(tab, week_of(41, picks: [0]))
  carry_on_and_finish_week(tab)
  expect filed_weeks(tab) == [(1, exact_week()), (2, saved_week(tab))]
}

test "a damaged week is set aside and kept, and the others still count" {
  (f, s) = (fading_week(), swapping_week())
  tab = open_after([f, s, f, week_of(1, picks: [0])])
  text = json.encode(s)
  damaged = each(
    text.replace(`"picked":55`, `"picked":900`),
    text.first_bytes(500),
    json.encode(week_of(41, picks: [0])),
    "",
  )

  tab.store(:local, "diary/2", damaged)
  if each(true, false) { tab.reload() }
  tab.click("My diary")
  expect has_notice(tab, "A week couldn't be read.")
  expect listed_weeks(tab) == ["Week 3: 60/0/40", "Week 1: 60/0/40"]
  expect all_together(tab) == "2 weeks, 84 answers: 60/0/40"

  for button in ["Back", "Start a new week", "Erase and start"] { tab.click(button) }
  store_answers(tab, week_of(41, picks: [0]))
  carry_on_and_finish_week(tab)
  for button in ["Next", "My diary"] { tab.click(button) }
  expect tab.texts(css(".cards h3")) == ["Week 4", "Week 3", "Week 1"]
  expect tab.stored(:local, "diary/2") == damaged
}

test "a diary whose every week is damaged still opens, and says so" {
  tab = open_after([fading_week(), exact_week(), week_of(1, picks: [0])])
  for key in ["diary/1", "diary/2"] { tab.store(:local, key, "damaged") }
  tab.click("My diary")
  expect has_notice(tab, "2 weeks couldn't be read.") and listed_weeks(tab).is_empty()
}

test "a week whose page is damaged while it's on show isn't lost by moving on" {
  tab = open_with(fading_week())
  tab.store(:local, "diary/1", "damaged")
  tab.click("Start a new week")
  tab.reload()
  tab.click("My diary")
  expect listed_weeks(tab) == ["Week 1: 60/0/40"] and tab.stored(:local, "diary/1") == "damaged"
}
