// Two tabs play, reload and erase at random, beside a plain list of the weeks that should be kept.
import random
import test_tabs { BrowserTab, css, open_tab, wait }

import ./helpers { week_of }
import ./page_helpers { answer_by_keys, filed_weeks, open_with, saved_week, store_answers }

with test_tabs

type Move = finish | finish_while_full | start_new_week | reload | erase | keep

fn press(tab: BrowserTab, button: Str) {
  wait(1s)
  tab.click(button)
}

// Leaves a week of 41 answers in the save, whatever was there.
fn start_new_week(tab: BrowserTab, other: BrowserTab) {
  size = saved_week(tab).answers.size
  if size > 0 { press(tab, "Start a new week") }
  if 0 < size < 42 { press(tab, "Erase and start") }
  store_answers(other, week_of(41, picks: [0]))
}

test "every finished week is kept once, unchanged, until it's erased after a yes" {
  set_time_limit(300s)
  var rng = random.new(each(0..10))
  tabs = [open_with(week_of(41, picks: [0])), open_tab("/")]
  var kept = List<(Int, Week)>(), finished_count = 0
  for _ in 0..10 {
    move = Move.all[rng.below(Move.all.size)]
    (tab, other) = if rng.below(2) == 0 { (tabs[0], tabs[1]) } else { (tabs[1], tabs[0]) }
    match move {
      :finish | :finish_while_full => {
        if saved_week(tab).answers.size != 41 { start_new_week(tab, other) }
        for button in ["Carry on with Sunday", "Look up"] { press(tab, button) }
        wait(4s)
        tab.set_storage_full(move == :finish_while_full)
        answer_by_keys(tab)
        press(tab, "Next")
        tab.set_storage_full(false)
        if move == :finish_while_full { press(tab, "Start a new week") }
        finished_count += 1
        (_, newest) = filed_weeks(tab).last() else panic("the week wasn't filed")
        expect newest.answers[..41] == week_of(41, picks: [0]).answers
        kept.push((finished_count, newest))
        if move == :finish_while_full { tab.reload() }
      }
      :start_new_week => start_new_week(tab, other)
      :reload => tab.reload()
      :erase | :keep => {
        if kept.is_empty() { continue }
        index = rng.below(kept.size)
        press(tab, "My diary")
        press(tab, "Erase Week {kept[index].0}")
        press(tab, if move == :erase { "Erase it" } else { "Cancel" })
        if move == :erase { _ = kept.remove(index) }
        if tab.is_visible("Back") { press(tab, "Back") }
      }
    }

    expect filed_weeks(tab) == kept
    expect tabs.all(it => it.is_visible("My diary") == not kept.is_empty())
  }

  if kept.is_empty() { return }
  press(tabs[0], "My diary")
  expect tabs[0].texts(css(".cards h3")) == kept.reversed().map(filed => "Week {filed.0}")
}
