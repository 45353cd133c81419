// A window isn't asked about twice running, but a repeat that's been answered is kept.
import json
import test_tabs { BrowserTab, css, open_tab, wait }

import ./helpers { week_of }
import ./play_helpers { answer_question, start_playing, watch }
import ./scene { Room }
import ./screen_helpers { listed_weeks, outlined_room, shares_in }
import ./storage_helpers { open_with, saved_week }
import ./week { Week }

with test_tabs

const bottom_left: Room = 0
const top_right: Room = 41

data Glimpse { lit: List<Int>, outlined: Int }

// Sits through a glimpse that has just begun.
fn seen_in(tab: BrowserTab) -> Glimpse {
  lit: List<Int> = watch(tab).map(light => light.room)
  outlined = outlined_room(tab)
  expect lit.has(outlined)
  Glimpse { lit, outlined }
}

fn look_up_after(tab: BrowserTab, button: Str) -> Glimpse {
  tab.click(button)
  wait(1s)
  tab.click("Look up")
  seen_in(tab)
}

// Sunday lights a window one time in five, so this many tries would show one that wasn't kept dark.
const sunday_tries = 30

fn saturday_night(before_last: Room, last: Room) -> Week {
  week_of(36, picks: [0], rooms: List.filled(35, before_last) + [last])
}

test "all week, the window just answered for is never lit next, even if storage is full" {
  set_time_limit(120s)
  tab = start_playing()
  tab.set_storage_full(each(false, true))
  var latest = seen_in(tab)
  for glimpse in 1..42 {
    answer_question(tab)
    tab.click("Next")
    evening = week.evening_of(glimpse)
    next = if glimpse % 6 == 0 {
      wait(1s)
      look_up_after(tab, "On to {evening.title}")
    } else {
      seen_in(tab)
    }

    expect next.lit.size == evening.crowd and not next.lit.has(latest.outlined)
    latest = next
  }
}

test "after a reload, the latest answer counts, and not an earlier one or a dropped question" {
  set_time_limit(120s)
  (earlier, last) = each((bottom_left, top_right), (top_right, bottom_left))
  tab = open_with(saturday_night(earlier, last))
  var tries = List<Glimpse>()
  for _ in 0..sunday_tries {
    tab.reload()
    tries.push(look_up_after(tab, "Carry on with Sunday"))
  }

  expect tries.all(it => it.lit.size == 8 and not it.lit.has(last))
  expect tries.any(it => it.lit.has(earlier))
  expect any i in 1..tries.size { tries[i].lit.has(tries[i - 1].outlined) }
}

test "a second tab keeps the window of the saved answer dark" {
  set_time_limit(120s)
  _ = open_with(saturday_night(bottom_left, top_right))
  for _ in 0..sunday_tries {
    second = open_tab("/")
    lit = look_up_after(second, "Carry on with Sunday").lit
    expect lit.size == 8 and not lit.has(top_right)
    second.close()
  }
}

test "two open tabs that take turns each keep the window of the other's answer dark" {
  set_time_limit(120s)
  so_far = saturday_night(bottom_left, top_right)
  tabs = [open_with(so_far), open_tab("/")]
  for _ in 0..sunday_tries / 5 {
    var latest: Int = top_right
    for turn in 0..5 {
      tab = tabs[turn % 2]
      next = look_up_after(tab, "Carry on with Sunday")
      expect not next.lit.has(latest)
      answer_question(tab)
      latest = next.outlined
    }

    // This takes the answers back, so that the evening never ends.
    tabs[0].store(:local, "week", json.encode(so_far))
  }
}

test "a new week may begin with the window that the last one ended with" {
  set_time_limit(240s)
  finished = week_of(42, picks: [0], rooms: [bottom_left])
  tab = open_with(finished)
  var tries = 1
  while not look_up_after(tab, "Start a new week").lit.has(bottom_left) {
    // Two lights miss it this many times less than once in a million runs.
    expect tries < 300
    tries += 1
    tab.store(:local, "week", json.encode(finished))
  }
}

test "two tabs that answer for one window before they hear of each other keep both answers" {
  tab = start_playing()
  room = Room.of(seen_in(tab).outlined) else panic("the outline is round a room")
  theirs = week_of(1, picks: [0], rooms: [room])
  tab.store(:local, "week", json.encode(theirs), is_heard: false)
  answer_question(tab)
  answers = saved_week(tab).answers
  expect answers.map(given => given.question.target().room) == [room, room]
  expect answers[0] == theirs.answers[0]
}

test "a finished week that's all repeats opens and counts as any other" {
  repeats = week_of(42, picks: [0], rooms: [bottom_left])
  tab = open_with(repeats)
  expect shares_in(tab, ".shares strong") == "100/0/0"
  expect tab.texts(css(".tally span")) == ["42 sharp", "0 swapped", "0 blank"]
  tab.click("My diary")
  expect listed_weeks(tab) == ["Week 1: 100/0/0"] and tab.count(css(".notice")) == 0
  expect saved_week(tab) == repeats
}

test "an unfinished week that's all repeats carries on" {
  repeats = week_of(30, picks: [0], rooms: [bottom_left])
  tab = open_with(repeats)
  next = look_up_after(tab, "Carry on with Saturday")
  expect next.lit.size == 7 and not next.lit.has(bottom_left)
  answer_question(tab)
  answers = saved_week(tab).answers
  expect answers.size == 31 and answers[..30] == repeats.answers
}
