// What's saved when two tabs play, whether or not they hear of each other.
import json
import test_tabs { css, open_tab, wait }

import ./helpers { Player, week_of }
import ./play_helpers { answer_question, pick_hue, start_playing, watch, watch_and_answer }
import ./screen_helpers { answer_count }
import ./storage_helpers { filed_weeks, open_with, saved_week }

with test_tabs

test "when two tabs are playing, an answer in one takes back the other's question" {
  (first, second) = (start_playing(), start_playing())
  watch_and_answer(first)
  expect second.count(css(".outline")) == 0
  second.click("Carry on with Monday")
  second.click("Look up")
  watch_and_answer(second)
  expect answer_count(second) == 2 and first.is_visible("Carry on with Monday")
}

test "an answer is added after those that another tab has given unheard" {
  tab = start_playing()
  _ = watch(tab)
  theirs = Player {}.play(3, seed: 1)
  tab.store(:local, "week", json.encode(theirs), is_heard: false)
  answer_question(tab)
  answers = saved_week(tab).answers
  expect answers.size == 4 and answers[..3] == theirs.answers
}

test "an answer isn't added to an evening that another tab has reached unheard" {
  tab = start_playing()
  _ = watch(tab)
  pick_hue(tab, 0)
  tab.store(:local, "week", json.encode(Player {}.play(6, seed: 1)), is_heard: false)
  tab.click("That's it")
  tab.click("Carry on with Tuesday")
  expect answer_count(tab) == 6
}

test "when two tabs ask the last question, the week is filed once" {
  tabs = [open_with(week_of(41, picks: [0])), open_tab("/")]
  for button in ["Carry on with Sunday", "Look up"] {
    for tab in tabs { tab.click(button) }
    wait(4s)
  }

  for key in ["right", "enter"] {
    for tab in tabs { tab.press(key) }
  }

  expect filed_weeks(tabs[0]) == [(1, saved_week(tabs[0]))]
}
