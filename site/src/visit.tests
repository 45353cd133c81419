import test_tabs { css }

import ./helpers { Player, mixed_picks, week_of }
import ./page_helpers { fill_of, number_in, open_with, paint, rotation_of }

with test_tabs

test "a room replays its glimpse" {
  tab = open_with(week_of(42, mixed_picks))
  tab.click("Wednesday, glimpse 3: swapped")
  expect tab.texts(css("h3")) == ["Wednesday, glimpse 3: swapped"]
  expect number_in(tab, ".building .outline", "data-room") == 14

  expect tab.count(css(".was-lit")) == 4 and fill_of(tab, ".was-lit:nth-child(4)") == paint(135)
  expect number_in(tab, ".small-building .outline", "data-room") == 0
  expect rotation_of(tab, ".target") == 0 and rotation_of(tab, ".knob") == 46
  expect tab.texts(css(".comparison strong")) == ["46° apart"]
  expect tab.texts(css(".story"))
    == ["Your pick was 1° from the orange light at floor 1, window 2."]
}

// At the fitted shares and blur, borrowing gives this pick 0.14 × 33 ÷ 3 times as often as chance
// would, and guessing 0.2 times. That makes the odds about 88 to 12.
test "a room gives the chance of each cause" {
  tab = open_with(week_of(42, mixed_picks))
  tab.click("Wednesday, glimpse 3: swapped")
  expect tab.texts(css(".chances li")) == ["0% slight blur", "88% borrowed", "12% pure guess"]
}

test "a room owns up when it isn't drawn as its likeliest cause" {
  tab = open_with(week_of(42, mixed_picks))
  tab.click("Sunday, glimpse 3: blank")
  expect tab.has_text(css(".story"), "It's drawn blank so that the building matches your shares.")
  tab.click("Sunday, glimpse 5: blank")
  expect tab.texts(css(".story")) == ["This one is best explained as a guess."]
}

test "the arrow keys go from room to room, and stop at the walls" {
  tab = open_with(week_of(42, mixed_picks))
  tab.focus("Monday, glimpse 1: sharp")
  for key in ["left", "down", "up", "up", "right"] { tab.press(key) }
  expect tab.texts(css("h3")) == ["Wednesday, glimpse 2: sharp"]
  expect tab.is_focused(css("#door-13"))
}

test "Alt+Left leaves the chosen room as it is" {
  tab = open_with(week_of(42, mixed_picks))
  tab.click("Monday, glimpse 4: sharp")
  tab.press("alt+left")
  expect tab.texts(css("h3")) == ["Monday, glimpse 4: sharp"]
  tab.press("left")
  expect tab.texts(css("h3")) == ["Monday, glimpse 3: swapped"]
}

test "a replay has the scene's own lights, and outlines the one that was asked about" {
  played = Player { swaps: 0.2, guesses: 0.2, blur: 15.0 }.play(42, seed: 1)
  tab = open_with(played)
  for room in 30..36 {
    question = played.answers[room].question
    tab.click(css("#door-{room}"))
    expect number_in(tab, ".small-building .outline", "data-room") == question.target().room
    for light in question.scene.lights {
      expect fill_of(tab, ".was-lit:nth-child({light.room + 1})") == paint(light.hue)
      kind = if light == question.target() { ".target" } else { ".neighbor" }
      expect fill_of(tab, "{kind}[transform='rotate({light.hue})']") == paint(light.hue)
    }
  }
}
