// Two tabs play, reload and erase at random, beside a plain list of the weeks that should be kept.
import random
import test_tabs { BrowserTab, css, open_tab, wait }

import ./helpers { week_of }
import ./play_helpers { answer_question, wait_and_click }
import ./storage_helpers { filed_weeks, open_with, saved_week, store_answers }

with test_tabs

type Move = finish | finish_while_full | start_new_week | reload | erase | keep

// Leaves a week of 41 answers in the save, whatever was there.
fn start_new_week(tab: BrowserTab, other: BrowserTab) {
  size = saved_week(tab).answers.size
  if size > 0 { wait_and_click(tab, ["Start a new week"]) }
  if 0 < size < 42 { wait_and_click(tab, ["Erase and start"]) }
  store_answers(other, week_of(41, picks: [0]))
}

test "every finished week is kept once, unchanged, until it's erased after a yes" {
  set_time_limit(300s)
  var rng = random.new(each(0..10))
  tabs = [open_with(week_of(41, picks: [0])), open_tab("/")]
  var kept = List<(Int, Week)>(), finished_count = 0
  for _ in 0..10 {
    move = Move.all[rng.below(Move.all.size)]
    (tab, other) = if rng.below(2) == 0 { (tabs[0], tabs[1]) } else { (tabs[1], tabs[0]) }
    match move {
      :finish | :finish_while_full => {
        if saved_week(tab).answers.size != 41 { start_new_week(tab, other) }
        wait_and_click(tab, ["Carry on with Sunday", "Look up"])
        wait(4s)
        tab.set_storage_full(move == :finish_while_full)
        answer_question(tab)
        wait_and_click(tab, ["Next"])
        tab.set_storage_full(false)
        if move == :finish_while_full { wait_and_click(tab, ["Start a new week"]) }
        finished_count += 1
        (_, newest) = filed_weeks(tab).last() else panic("the week wasn't filed")
        expect newest.answers[..41] == week_of(41, picks: [0]).answers
        kept.push((finished_count, newest))
        if move == :finish_while_full { tab.reload() }
      }
      :start_new_week => start_new_week(tab, other)
      :reload => tab.reload()
      :erase | :keep => {
        if kept.is_empty() { continue }
        index = rng.below(kept.size)
        reply = if move == :erase { "Erase it" } else { "Cancel" }
        wait_and_click(tab, ["My diary", "Erase Week {kept[index].0}", reply])
        if move == :erase { _ = kept.remove(index) }
        if tab.is_visible("Back") { wait_and_click(tab, ["Back"]) }
      }
    }

    expect filed_weeks(tab) == kept
    expect tabs.all(it => it.is_visible("My diary") == not kept.is_empty())
  }

  if kept.is_empty() { return }
  wait_and_click(tabs[0], ["My diary"])
  expect tabs[0].texts(css(".cards h3")) == kept.reversed().map(filed => "Week {filed.0}")
}
