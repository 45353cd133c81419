// Two tabs play, erase, reload and crash at random, beside plain records of what should be kept.
import random
import test_tabs { BrowserTab, css, open_tab, wait }

import ./helpers { exact_week, week_of }
import ./play_helpers { answer_question, play_next_glimpse, wait_and_click }
import ./screen_helpers { answer_count, warns_of_storage }
import ./storage_helpers {
  Texts, filed_weeks, open_after, open_after_crash, open_with, picks_of, saved_week, store_answers,
  stored_texts,
}
import ./week { Week }

with test_tabs

type DiaryMove = finish | finish_while_full | start_new_week | reload | erase | keep

// Leaves a week of 41 answers in the save, whatever was there.
fn start_new_week(tab: BrowserTab, other: BrowserTab) {
  size = saved_week(tab).answers.size
  if size > 0 { wait_and_click(tab, ["Start a new week"]) }
  if 0 < size < 42 { wait_and_click(tab, ["Erase and start"]) }
  store_answers(other, week_of(41, picks: [0]))
}

test "every finished week is kept once, unchanged, until it's erased after a yes" {
  set_time_limit(300s)
  var rng = random.new(each(0..10))
  tabs = [open_with(week_of(41, picks: [0])), open_tab("/")]
  var expected = List<(Int, Week)>(), finished_count = 0
  for _ in 0..10 {
    move = DiaryMove.all[rng.below(DiaryMove.all.size)]
    (tab, other) = if rng.below(2) == 0 { (tabs[0], tabs[1]) } else { (tabs[1], tabs[0]) }
    match move {
      :finish | :finish_while_full => {
        if saved_week(tab).answers.size != 41 { start_new_week(tab, other) }
        wait_and_click(tab, ["Carry on with Sunday", "Look up"])
        wait(4s)
        tab.set_storage_full(move == :finish_while_full)
        answer_question(tab)
        wait_and_click(tab, ["Next"])
        tab.set_storage_full(false)
        if move == :finish_while_full { wait_and_click(tab, ["Start a new week"]) }
        finished_count += 1
        (_, newest) = filed_weeks(tab).last() else panic("the week wasn't filed")
        expect newest.answers[..41] == week_of(41, picks: [0]).answers
        expected.push((finished_count, newest))
        if move == :finish_while_full { tab.reload() }
      }
      :start_new_week => start_new_week(tab, other)
      :reload => tab.reload()
      :erase | :keep => {
        if expected.is_empty() { continue }
        index = rng.below(expected.size)
        reply = if move == :erase { "Erase it" } else { "Cancel" }
        wait_and_click(tab, ["My diary", "Erase Week {expected[index].0}", reply])
        if move == :erase { _ = expected.remove(index) }
        if tab.is_visible("Back") { wait_and_click(tab, ["Back"]) }
      }
    }

    expect filed_weeks(tab) == expected
    expect tabs.all(it => it.is_visible("My diary") == not expected.is_empty())
  }

  if expected.is_empty() { return }
  wait_and_click(tabs[0], ["My diary"])
  expect tabs[0].texts(css(".cards h3")) == expected.reversed().map(filed => "Week {filed.0}")
}

// A plain record of the picks that should be stored, or that a tab should have.
data Record { diary: List<(Int, List<Int>)>, last_number: Int, picks: List<Int> }

fn Record.answer(edit self, picked: Int) {
  if @picks.size == 42 { @picks.clear() }
  @picks.push(picked)
  if @picks.size < 42 { return }
  @last_number += 1
  @diary.push((@last_number, copy @picks))
}

// Returns the erased week's number.
fn Record.erase(edit self, index: Int) -> Int {
  (number, _) = @diary.remove(index)
  if number == @last_number and @picks.size == 42 { @picks.clear() }
  number
}

fn stored_record(tab: BrowserTab, last_number: Int) -> Record {
  diary = filed_weeks(tab).map(filed => (filed.0, picks_of(filed.1)))
  Record { diary, last_number, picks: picks_of(saved_week(tab)) }
}

// Whether the tab has this many answers, as far as its screen says.
fn shows(tab: BrowserTab, answers: Int) -> Bool {
  if tab.count(css(".pips")) > 0 { return answer_count(tab) == answers }
  tab.is_visible(match answers {
    0 => "Begin on Monday"
    42 => "The building you remember"
    else => "Carry on with {week.evening_of(answers).title}"
  })
}

type SaveMove = answer | answer_while_full | give_up | erase | reload | crash

const save_moves: List<SaveMove> = [
  :answer, :answer, :answer, :answer_while_full, :answer_while_full, :give_up, :erase, :reload,
  :crash, :crash,
]

test "whatever failed before, what's done with room reaches the other tab, and outlasts a crash" {
  set_time_limit(300s)
  var rng = random.new(each(0..12))
  var tabs = [open_after([exact_week(), week_of(40, picks: [0])]), open_tab("/")]
  var stored = stored_record(tabs[0], last_number: 1)
  var known = [copy stored, copy stored], has_failed = [false, false], history = List<Texts>()
  for _ in 0..14 {
    (move, i) = (save_moves[rng.below(save_moves.size)], rng.below(2))
    tab = tabs[i]
    history.push(stored_texts(tab))
    match move {
      :answer | :answer_while_full => {
        tab.set_storage_full(move == :answer_while_full)
        known[i].answer(play_next_glimpse(tab))
        tab.set_storage_full(false)
      }
      :give_up => {
        if known[i].picks.size is 0 | 42 or not tab.is_visible("Start a new week") { continue }
        wait_and_click(tab, ["Start a new week", "Erase and start"])
        known[i].picks.clear()
      }
      :erase => {
        // An erasure has the other tab try its save again, which the record doesn't follow.
        if has_failed[1 - i] or not tab.is_visible("My diary") { continue }
        number = known[i].erase(rng.below(known[i].diary.size))
        wait_and_click(tab, ["My diary", "Erase Week {number}", "Erase it"])
        if tab.is_visible("Back") { wait_and_click(tab, ["Back"]) }
      }
      :reload => {
        tab.reload()
        known[i] = stored
      }
      :crash => {
        wait(5s)
        for it in tabs { it.close() }
        tabs = [open_after_crash(history[rng.below(history.size)]), open_tab("/")]
        (known, has_failed) = ([copy stored, copy stored], [false, false])
      }
    }

    has_failed[i] = move == :answer_while_full
    if not has_failed[i] and known[i] != stored {
      stored = known[i]
      (known[1 - i], has_failed[1 - i]) = (stored, false)
    }

    expect stored_record(tabs[0], stored.last_number) == stored
    for j in 0..2 {
      expect shows(tabs[j], known[j].picks.size) and warns_of_storage(tabs[j]) == has_failed[j]
    }
  }
}
