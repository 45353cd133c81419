import test_tabs { BrowserTab, css, open_blank_tab, open_tab, wait }

import ./helpers { Player, swapping_week }
import ./play_helpers { answer_question, watch_and_answer }
import ./screen_helpers { lights_shown }
import ./storage_helpers { open_after, open_with, saved_week }

with test_tabs

test "the first screen acts out a glimpse" {
  tab = open_tab("/")
  expect tab.texts(css("h1")) == ["The Color of That Window"]
  expect tab.count(css(".window")) == 42 and tab.count(css(".light")) == 8
  first = lights_shown(tab)
  wait(4.5s)
  expect tab.count(css(".light")) == 0 and tab.count(css(".outline")) == 1
  wait(2s)
  expect tab.count(css(".light")) == 8 and tab.count(css(".outline")) == 0
  expect lights_shown(tab) != first
}

test "with reduced motion, the first screen keeps its eight lights, and outlines none" {
  tab = open_blank_tab()
  tab.set_reduced_motion(true)
  tab.visit("/")
  first = lights_shown(tab)
  expect first.size == 8
  for _ in 0..12 {
    wait(1s)
    expect lights_shown(tab) == first and tab.count(css(".outline")) == 0
  }
}

fn is_in_view(tab: BrowserTab, selector: Str, height: Int) -> Bool {
  tab.bounding_boxes(css(selector)).all(box => box.y >= 0.0 and box.y + box.height <= F64(height))
}

test "every window and the whole wheel are in view together, on any screen" {
  (width, height) = each((360, 640), (844, 390), (820, 1180), (1366, 650))
  tab = open_with(Player {}.play(23, seed: 1))
  tab.resize(width, height)
  tab.click("Carry on with Thursday")
  wait(1s)
  tab.click("Look up")
  watch_and_answer(tab)
  expect is_in_view(tab, ".dark-glass, .light, .wheel", height)

  // The evening's summary may have been scrolled, which mustn't hide the next scene.
  tab.click("Next")
  wait(1s)
  expect not tab.overflows_horizontally(css("html"))
  tab.click("On to Friday")
  expect is_in_view(tab, ".dark-glass, .wheel", height)
}

fn expect_playable(tab: BrowserTab, height: Int) {
  expect is_in_view(tab, ".dark-glass, .light, .controls", height)
  expect not tab.overflows_horizontally(css("html, .panel, .week li, .prompt"))
  expect tab.bounding_boxes(css(".dark-glass")).all(window => window.width >= 12.0)

  wheel = tab.bounding_box(css(".controls"))
  expect wheel.width >= 100.0
  expect not tab.bounding_boxes(css(".prompt > *, .building")).any(box => box.overlaps(wheel))
}

test "the windows and the wheel are big enough to use, and in view, in a window of any shape" {
  set_time_limit(240s)
  width = each(320, 455, 560, 561, 800, 801)
  tab = open_with(Player {}.play(36, seed: 1))
  tab.click("Carry on with Sunday")
  for height in [200, 260, 330, 520, 521, 640] {
    tab.resize(width, height)
    wait(1s)
    expect_playable(tab, height)
    tab.press("enter")
    wait(1s)
    expect_playable(tab, height)
    wait(3s)
    expect_playable(tab, height)
    answer_question(tab)
    expect_playable(tab, height)
  }
}

test "each part of the ending fits a phone" {
  tab = open_with(Player { swaps: 0.2, guesses: 0.2, blur: 15.0 }.play(42, seed: 1))
  (width, height) = each((320, 640), (568, 260))
  tab.resize(width, height)
  for topic in ["Shares", "Rooms", "Misses", "Method"] {
    tab.click(topic)
    expect not tab.overflows_horizontally(css("html, .panel"))
  }
}

test "the diary fits a phone, and a week that's far down it opens at its picture" {
  set_time_limit(120s)
  tab = open_after(List.filled(each(1, 4), swapping_week()))
  tab.resize(320, 640)
  tab.click("My diary")
  expect is_in_view(tab, "h1", 640)
  expect not tab.overflows_horizontally(css("html, section, .crowds li, .cards > li"))
  tab.click("Open Week 1")
  expect is_in_view(tab, ".building", 640)
  tab.click("Back to my diary")
  expect is_in_view(tab, "[data-week='1'] .open", 640)
  for button in ["Back", "Start a new week"] { tab.click(button) }
  expect is_in_view(tab, ".dark-glass, .wheel", 640)
}

test "random clicks and keys never break the page" {
  set_time_limit(120s)
  tab = open_with(Player { swaps: 0.2, guesses: 0.2, blur: 15.0 }.play(each(0, 41, 42), seed: 1))
  tab.run_random_steps(60)
}

test "there's still a wheel on a laptop that's zoomed to 300%" {
  tab = open_tab("/")
  tab.resize(455, 217)
  tab.click("Begin on Monday")
  expect tab.bounding_box(css(".controls")).width >= 100.0
}

// All that an arrow can change: the words, the focus, the pick and how many answers are saved.
fn state_of(tab: BrowserTab) -> List<Text?> {
  var state: List<Text?> = [tab.screen(), "{saved_week(tab).answers.size}"]
  if tab.count(css(":focus")) == 1 { state.push(tab.name_of(css(":focus"))) }
  if tab.count(css(".picker")) == 1 { state.push(tab.attribute(css(".picker"), "aria-valuetext")) }
  state
}

// Tries every shortcut at each place where Tab stops. No screen has more than eight.
fn expect_shortcuts_do_nothing(tab: BrowserTab) {
  for _ in 0..9 {
    before = state_of(tab)
    for held in ["alt", "ctrl", "meta", "alt+shift", "ctrl+shift", "meta+shift", "ctrl+alt"] {
      for arrow in ["left", "right", "up", "down"] {
        tab.press("{held}+{arrow}")
        expect state_of(tab) == before
      }
    }

    tab.press("tab")
  }
}

test "an arrow with Alt, Ctrl or Meta changes nothing, on any screen or control" {
  set_time_limit(240s)
  tab = open_with(Player {}.play(35, seed: 1))
  expect_shortcuts_do_nothing(tab)
  for button in ["Carry on with Saturday", "Look up"] {
    wait(1s)
    tab.click(button)
    wait(4s)
    expect_shortcuts_do_nothing(tab)
  }

  tab.press_in(css(".picker"), "right")
  expect_shortcuts_do_nothing(tab)
  for button in ["That's it", "Next", "Start a new week"] {
    wait(1s)
    tab.click(button)
    expect_shortcuts_do_nothing(tab)
  }

  tab.close()
  ending = open_with(Player {}.play(42, seed: 1))
  ending.click(css("#door-14"))
  expect_shortcuts_do_nothing(ending)
  ending.click("My diary")
  expect_shortcuts_do_nothing(ending)
}
