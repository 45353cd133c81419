// Two tabs play at random while storage fills and empties, beside a plain record of the picks that
// should be stored, and of those that each tab should have.
import random
import test_tabs { BrowserTab, css, open_tab, wait }

import ./helpers { exact_week, week_of }
import ./page_helpers {
  filed_weeks, give_answer, open_after, picks_of, saved_week, warns_of_storage,
}
import ./week

with test_tabs

data Record { diary: List<(Int, List<Int>)>, last_number: Int, picks: List<Int> }

fn Record.answer(edit self, picked: Int) {
  if @picks.size == 42 { @picks.clear() }
  @picks.push(picked)
  if @picks.size < 42 { return }
  @last_number += 1
  @diary.push((@last_number, copy @picks))
}

fn stored_record(tab: BrowserTab, last_number: Int) -> Record {
  diary = filed_weeks(tab).map(filed => (filed.0, picks_of(filed.1)))
  Record { diary, last_number, picks: picks_of(saved_week(tab)) }
}

fn press(tab: BrowserTab, button: Str) {
  wait(1s)
  tab.click(button)
}

// Whether the tab has this many answers, as far as its screen says.
fn shows(tab: BrowserTab, answers: Int) -> Bool {
  if tab.count(css(".pips")) > 0 { return tab.count(css(".pips .done")) == answers }
  tab.is_visible(match answers {
    0 => "Begin on Monday"
    42 => "The building you remember"
    else => "Carry on with {week.evening_of(answers).title}"
  })
}

type Move = answer | answer_while_full | give_up | reload

const moves: List<Move> = [
  :answer, :answer, :answer_while_full, :answer_while_full, :give_up, :reload,
]

test "whatever failed before, what's done with room is saved, and the other tab takes it up" {
  set_time_limit(300s)
  var rng = random.new(each(0..10))
  tabs = [open_after([exact_week(), week_of(39, picks: [0])]), open_tab("/")]
  var stored = stored_record(tabs[0], last_number: 1)
  var known = [copy stored, copy stored], has_failed = [false, false]
  for _ in 0..10 {
    (move, i) = (moves[rng.below(moves.size)], rng.below(2))
    tab = tabs[i]
    match move {
      :answer | :answer_while_full => {
        tab.set_storage_full(move == :answer_while_full)
        known[i].answer(give_answer(tab))
        tab.set_storage_full(false)
      }
      :give_up => {
        if known[i].picks.size is 0 | 42 or not tab.is_visible("Start a new week") { continue }
        for button in ["Start a new week", "Erase and start"] { press(tab, button) }
        known[i].picks.clear()
      }
      :reload => {
        tab.reload()
        known[i] = stored
      }
    }

    has_failed[i] = move == :answer_while_full
    if not has_failed[i] and known[i] != stored {
      stored = known[i]
      (known[1 - i], has_failed[1 - i]) = (stored, false)
    }

    expect stored_record(tab, stored.last_number) == stored
    for j in 0..2 {
      expect shows(tabs[j], known[j].picks.size) and warns_of_storage(tabs[j]) == has_failed[j]
    }
  }
}
