// What fits on pages of each size, at the usual font. The scripts in site/test try larger ones.
import test_tabs { BrowserTab, css, open_tab, wait }

import ./helpers { Player, swapping_week }
import ./play_helpers { answer_question, watch_and_answer }
import ./storage_helpers { open_after, open_with }

with test_tabs

fn is_in_view(tab: BrowserTab, selector: Str, height: Int) -> Bool {
  tab.bounding_boxes(css(selector)).all(box => box.y >= 0.0 and box.y + box.height <= F64(height))
}

test "every window and the whole wheel are in view together, on any screen" {
  (width, height) = each((360, 640), (844, 390), (820, 1180), (1366, 650))
  tab = open_with(Player {}.play(23, seed: 1))
  tab.resize(width, height)
  tab.click("Carry on with Thursday")
  wait(1s)
  tab.click("Look up")
  watch_and_answer(tab)
  expect is_in_view(tab, ".dark-glass, .light, .wheel", height)

  // The evening's summary may have been scrolled, which mustn't hide the next scene.
  tab.click("Next")
  wait(1s)
  expect not tab.overflows_horizontally(css("html"))
  tab.click("On to Friday")
  expect is_in_view(tab, ".dark-glass, .wheel", height)
}

fn expect_playable(tab: BrowserTab, height: Int) {
  expect is_in_view(tab, ".dark-glass, .light, .controls", height)
  expect not tab.overflows_horizontally(css("html, .panel, .week li, .prompt"))
  expect tab.bounding_boxes(css(".dark-glass")).all(window => window.width >= 12.0)

  wheel = tab.bounding_box(css(".controls"))
  expect wheel.width >= 100.0
  expect not tab.bounding_boxes(css(".prompt > *, .building")).any(box => box.overlaps(wheel))
}

test "the windows and the wheel are big enough to use, and in view, in a window of any shape" {
  set_time_limit(240s)
  width = each(320, 455, 560, 561, 800, 801)
  tab = open_with(Player {}.play(36, seed: 1))
  tab.click("Carry on with Sunday")
  for height in [200, 260, 330, 520, 521, 640] {
    tab.resize(width, height)
    wait(1s)
    expect_playable(tab, height)
    tab.press("enter")
    wait(1s)
    expect_playable(tab, height)
    wait(3s)
    expect_playable(tab, height)
    answer_question(tab)
    expect_playable(tab, height)
  }
}

test "there's still a wheel on a laptop that's zoomed to 300%" {
  tab = open_tab("/")
  tab.resize(455, 217)
  tab.click("Begin on Monday")
  expect tab.bounding_box(css(".controls")).width >= 100.0
}

test "each part of the ending fits a phone" {
  tab = open_with(Player { swaps: 0.2, guesses: 0.2, blur: 15.0 }.play(42, seed: 1))
  (width, height) = each((320, 640), (568, 260))
  tab.resize(width, height)
  for topic in ["Shares", "Rooms", "Misses", "Method"] {
    tab.click(topic)
    expect not tab.overflows_horizontally(css("html, .panel"))
  }
}

test "the diary fits a phone, and a week that's far down it opens at its picture" {
  set_time_limit(120s)
  tab = open_after(List.filled(each(1, 4), swapping_week()))
  tab.resize(320, 640)
  tab.click("My diary")
  expect is_in_view(tab, "h1", 640)
  expect not tab.overflows_horizontally(css("html, section, .crowds li, .cards > li"))
  tab.click("Open Week 1")
  expect is_in_view(tab, ".building", 640)
  tab.click("Back to my diary")
  expect is_in_view(tab, "[data-week='1'] .open", 640)
  for button in ["Back", "Start a new week"] { tab.click(button) }
  expect is_in_view(tab, ".dark-glass, .wheel", 640)
}
