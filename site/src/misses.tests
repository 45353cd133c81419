import test_tabs { css }

import ./helpers { mixed_picks, week_of }
import ./screen_helpers { fill_of, paint }
import ./storage_helpers { open_with }

with test_tabs

test "the chart has each evening's mean miss, with Monday at the bottom" {
  // Every pick of the first evening is 10° off, of the second 20°, and so on.
  tab = open_with(week_of(42, List.filled_by(42, i => 350 - i / 6 * 10)))
  tab.click("Misses")
  expect tab.texts(css(".day"))
    == ["Mon · 2", "Tue · 3", "Wed · 4", "Thu · 5", "Fri · 6", "Sat · 7", "Sun · 8"]
  expect tab.texts(css(".mean")) == ["10°", "20°", "30°", "40°", "50°", "60°", "70°"]
  expect tab.attribute(css(".evening:first-of-type"), "transform") == "translate(0 282)"
  expect tab.attribute(css(".evening:last-of-type"), "transform") == "translate(0 42)"
}

test "each answer has a mark at its miss, in its color and its room's shape" {
  tab = open_with(week_of(42, mixed_picks))
  tab.click("Misses")
  expect [".dot.blur", ".dot.swap", ".dot.guess"].map(dot => tab.count(css(dot))) == [28, 7, 7]

  // The axis has 0° at 62 and 45° at 127.25, so a miss of 46° is at 128.7.
  expect tab.attribute(css("text", text: "45°"), "x") == "127.25"
  swapped = ".evening:first-of-type .swap"
  expect tab.attribute(css(swapped), "transform") == "translate(128.7 -2)"
  expect fill_of(tab, swapped) == paint(46) and tab.attribute(css(swapped), "d") == shape(:swap)
}
