import test_tabs { BrowserTab, css, open_blank_tab, open_tab, wait }

import ./helpers { Player }
import ./screen_helpers { lights_shown }
import ./storage_helpers { open_with, saved_week }

with test_tabs

test "the first screen acts out a glimpse" {
  tab = open_tab("/")
  expect tab.texts(css("h1")) == ["The Color of That Window"]
  expect tab.count(css(".window")) == 42 and tab.count(css(".light")) == 8
  first = lights_shown(tab)
  wait(4.5s)
  expect tab.count(css(".light")) == 0 and tab.count(css(".outline")) == 1
  wait(2s)
  expect tab.count(css(".light")) == 8 and tab.count(css(".outline")) == 0
  expect lights_shown(tab) != first
}

test "with reduced motion, the first screen keeps its eight lights, and outlines none" {
  tab = open_blank_tab()
  tab.set_reduced_motion(true)
  tab.visit("/")
  first = lights_shown(tab)
  expect first.size == 8
  for _ in 0..12 {
    wait(1s)
    expect lights_shown(tab) == first and tab.count(css(".outline")) == 0
  }
}

test "random clicks and keys never break the page" {
  set_time_limit(120s)
  tab = open_with(Player { swaps: 0.2, guesses: 0.2, blur: 15.0 }.play(each(0, 41, 42), seed: 1))
  tab.run_random_steps(60)
}

// All that an arrow can change: the words, the focus, the pick and how many answers are saved.
fn state_of(tab: BrowserTab) -> List<Text?> {
  var state: List<Text?> = [tab.screen(), "{saved_week(tab).answers.size}"]
  if tab.count(css(":focus")) == 1 { state.push(tab.name_of(css(":focus"))) }
  if tab.count(css(".picker")) == 1 { state.push(tab.attribute(css(".picker"), "aria-valuetext")) }
  state
}

// Tries every shortcut at each place where Tab stops. No screen has more than eight.
fn expect_shortcuts_do_nothing(tab: BrowserTab) {
  for _ in 0..9 {
    before = state_of(tab)
    for held in ["alt", "ctrl", "meta", "alt+shift", "ctrl+shift", "meta+shift", "ctrl+alt"] {
      for arrow in ["left", "right", "up", "down"] {
        tab.press("{held}+{arrow}")
        expect state_of(tab) == before
      }
    }

    tab.press("tab")
  }
}

test "an arrow with Alt, Ctrl or Meta changes nothing, on any screen or control" {
  set_time_limit(240s)
  tab = open_with(Player {}.play(35, seed: 1))
  expect_shortcuts_do_nothing(tab)
  for button in ["Carry on with Saturday", "Look up"] {
    wait(1s)
    tab.click(button)
    wait(4s)
    expect_shortcuts_do_nothing(tab)
  }

  tab.press_in(css(".picker"), "right")
  expect_shortcuts_do_nothing(tab)
  for button in ["That's it", "Next", "Start a new week"] {
    wait(1s)
    tab.click(button)
    expect_shortcuts_do_nothing(tab)
  }

  tab.close()
  ending = open_with(Player {}.play(42, seed: 1))
  ending.click(css("#door-14"))
  expect_shortcuts_do_nothing(ending)
  ending.click("My diary")
  expect_shortcuts_do_nothing(ending)
}
