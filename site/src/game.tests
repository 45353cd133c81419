import json
import test_tabs { BrowserTab, css, open_blank_tab, open_tab, wait }

import ./helpers { Player }
import ./play_helpers { answer_question, pick_hue, start_playing, watch, watch_and_answer }
import ./storage_helpers { open_with, saved_week }

with test_tabs

fn answer_count(tab: BrowserTab) -> Int { tab.count(css(".pips .done")) }

test "answers outlast a reload, and a question that wasn't answered is dropped" {
  tab = start_playing()
  watch_and_answer(tab)
  tab.click("Next")
  _ = watch(tab)
  tab.reload()
  tab.click("Carry on with Monday")
  expect answer_count(tab) == 1 and tab.is_visible("Look up")
}

test "a saved week goes on with its own evening and crowd" {
  tab = open_with(Player {}.play(14, seed: 1))
  tab.click("Carry on with Wednesday")
  expect tab.texts(css("[aria-current=step]")) == ["Wed"]
  expect tab.count(css("[aria-current=step] .done")) == 2 and answer_count(tab) == 14
  expect tab.has_text(css(".prompt"), "4 residents are home.")
  tab.click("Look up")
  expect tab.is_visible("Hold on to all 4 colors.")
  expect watch(tab).size == 4
}

test "a new week is only started once that's confirmed" {
  tab = open_with(Player {}.play(14, seed: 1))
  tab.click("Start a new week")
  expect tab.is_visible("This erases your 14 answers.")
  tab.click("Cancel")
  expect tab.is_visible("Carry on with Wednesday")

  tab.click("Start a new week")
  tab.click("Erase and start")
  expect tab.is_visible("Monday evening") and answer_count(tab) == 0
}

const unreadable_notice = "Your saved week couldn't be read, so this one starts afresh."

test "a damaged save gives a fresh start, says so until an answer is saved, and is set aside" {
  damaged = `{"answers":[{"picked":900}]}`
  tab = open_blank_tab()
  tab.store(:local, "week", damaged)
  tab.visit("/")
  expect tab.is_visible(unreadable_notice) and tab.is_visible("Begin on Monday")

  // A glimpse that isn't answered saves nothing.
  tab.click("Begin on Monday")
  tab.click("Look up")
  _ = watch(tab)
  tab.reload()
  expect tab.is_visible(unreadable_notice) and tab.is_visible("Begin on Monday")

  tab.click("Begin on Monday")
  tab.click("Look up")
  _ = watch(tab)
  answer_question(tab)
  tab.reload()
  expect tab.is_visible("Carry on with Monday") and not tab.is_visible(unreadable_notice)
  expect saved_week(tab).answers.size == 1 and tab.stored(:local, "week.unread") == damaged

  // The text that was set aside doesn't bring the notice back.
  tab.store(:local, "week", json.encode(Week()))
  tab.reload()
  expect tab.is_visible("Begin on Monday") and not tab.is_visible(unreadable_notice)
}

test "a first visit says nothing of an unreadable save" {
  tab = open_tab("/")
  expect tab.is_visible("Begin on Monday") and not tab.is_visible(unreadable_notice)
  tab.reload()
  expect not tab.is_visible(unreadable_notice)
}

test "a tab that still has its week doesn't say that it starts afresh when the save is damaged" {
  tab = open_with(Player {}.play(8, seed: 1))
  tab.store(:local, "week", "damaged")
  expect tab.is_visible("Carry on with Tuesday") and not tab.is_visible(unreadable_notice)
}

test "the game goes on when the browser's storage is full" {
  tab = start_playing()
  tab.set_storage_full(true)
  watch_and_answer(tab)
  tab.click("Next")
  watch_and_answer(tab)
  expect answer_count(tab) == 2
}

test "when two tabs are playing, an answer in one takes back the other's question" {
  (first, second) = (start_playing(), start_playing())
  watch_and_answer(first)
  expect second.count(css(".outline")) == 0
  second.click("Carry on with Monday")
  second.click("Look up")
  watch_and_answer(second)
  expect answer_count(second) == 2 and first.is_visible("Carry on with Monday")
}

test "an answer isn't added to an evening that another tab has reached unheard" {
  tab = start_playing()
  _ = watch(tab)
  pick_hue(tab, 0)
  tab.store(:local, "week", json.encode(Player {}.play(6, seed: 1)), is_heard: false)
  tab.click("That's it")
  tab.click("Carry on with Tuesday")
  expect answer_count(tab) == 6
}

type Stop = looking_up | lit | dark | asking | revealed | nightfall

// Plays Tuesday's last glimpse as far as `stop`.
fn play_until(stop: Stop) -> BrowserTab {
  tab = open_with(Player {}.play(11, seed: 1))
  tab.click("Carry on with Tuesday")
  tab.click("Look up")
  wait(match stop {
    :looking_up => 100ms
    :lit => 1s
    :dark => 2.5s
    else => 4s
  })

  if stop is :revealed | :nightfall { answer_question(tab) }
  if stop == :nightfall { tab.click("Next") }
  tab
}

test "when another tab starts a new week, nothing of the old one comes back" {
  set_time_limit(120s)
  tab = play_until(Stop.all[each(0..6)])
  other = open_tab("/")
  other.click("Start a new week")
  other.click("Erase and start")
  wait(5s)
  expect tab.is_visible("Begin on Monday") and saved_week(tab).answers.is_empty()

  tab.click("Begin on Monday")
  wait(1s)
  tab.click("Look up")
  expect watch(tab).size == 2
  answer_question(tab)
  expect saved_week(other).answers.size == 1
}

test "an answer is added after those that another tab has given unheard" {
  tab = start_playing()
  _ = watch(tab)
  theirs = Player {}.play(3, seed: 1)
  tab.store(:local, "week", json.encode(theirs), is_heard: false)
  answer_question(tab)
  answers = saved_week(tab).answers
  expect answers.size == 4 and answers[..3] == theirs.answers
}

test "Cancel or Escape keeps the saved week, and a yes erases it" {
  so_far = Player {}.play(each(14, 41), seed: 1)
  tab = open_with(so_far)
  tab.click("Start a new week")
  if each(true, false) { tab.click("Cancel") } else { tab.press("escape") }
  wait(1s)
  expect saved_week(tab) == so_far

  tab.click("Start a new week")
  tab.click("Erase and start")
  expect saved_week(tab).answers.is_empty()
}

test "a yes doesn't erase answers that another tab gave while the question was open" {
  tab = if each(true, false) {
    play_until(:nightfall)
  } else {
    open_with(Player {}.play(12, seed: 1))
  }

  wait(1s)
  tab.click("Start a new week")
  expect tab.is_visible("This erases your 12 answers.")
  later = Player {}.play(30, seed: 1)
  tab.store(:local, "week", json.encode(later))
  tab.click("Erase and start")
  wait(1s)
  expect saved_week(tab) == later and tab.is_visible("This erases your 30 answers.")

  tab.click("Erase and start")
  expect saved_week(tab).answers.is_empty() and tab.is_visible("Monday evening")
}

test "a yes doesn't erase answers that another tab gave unheard" {
  tab = open_with(Player {}.play(12, seed: 1))
  tab.click("Start a new week")
  later = Player {}.play(30, seed: 1)
  tab.store(:local, "week", json.encode(later), is_heard: false)
  tab.click("Erase and start")
  wait(1s)
  expect saved_week(tab).answers.size == 30 and tab.is_visible("This erases your 30 answers.")
}

// Holds a key for longer than a glimpse. If that reaches a question, a color is tried meanwhile.
fn hold(tab: BrowserTab, key: Str) {
  tab.key_down(key)
  for _ in 0..5 {
    wait(1s)
    if tab.count(css(".picker")) == 1 { pick_hue(tab, 0) }
    tab.key_repeat(key)
  }

  tab.key_up(key)
}

test "however long Enter or Space is held, it takes the game just one step on" {
  set_time_limit(120s)
  key = each("enter", "space")
  steps = [
    ("Carry on with Tuesday", 10),
    ("Look up", 10),
    ("That's it", 10),
    ("Next", 11),
    ("That's it", 11),
    ("Next", 12),
    ("On to Wednesday", 12),
    ("Look up", 12),
  ]

  tab = open_with(Player {}.play(10, seed: 1))
  for i, (button, answers) in steps {
    if i > 0 { hold(tab, key) }
    wait(4s)
    if tab.count(css(".picker")) == 1 { pick_hue(tab, 0) }
    expect tab.is_visible(button) and saved_week(tab).answers.size == answers
  }
}
