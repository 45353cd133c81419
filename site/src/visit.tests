import test_tabs { css }

import ./helpers { Player, mixed_picks, week_of }
import ./screen_helpers { fill_of, number_in, paint, rotation_of }
import ./storage_helpers { open_with }

with test_tabs

test "a room replays its glimpse" {
  tab = open_with(week_of(42, mixed_picks))
  tab.click("Wednesday, glimpse 3: swapped")
  expect tab.texts(css("h3")) == ["Wednesday, glimpse 3: swapped"]
  expect number_in(tab, ".building .outline", "data-room") == 14

  expect tab.count(css(".was-lit")) == 4 and fill_of(tab, ".was-lit:nth-child(4)") == paint(135)
  expect number_in(tab, ".small-building .outline", "data-room") == 0
  expect rotation_of(tab, ".target") == 0 and rotation_of(tab, ".knob") == 46
  expect tab.texts(css(".comparison strong")) == ["46° apart"]
  expect tab.has_text(
    css(".marks-key"),
    "The little squares are the scene's colors. The outlined one was asked about.",
  )
  expect tab.texts(css(".story"))
    == ["Your pick was 1° from the orange light at floor 1, window 2."]
}

// At the fitted shares and blur, borrowing gives this pick 0.14 × 33 ÷ 3 times as often as chance
// would, and guessing 0.2 times. That makes the odds about 88 to 12.
test "a room gives the chance of each cause" {
  tab = open_with(week_of(42, mixed_picks))
  tab.click("Wednesday, glimpse 3: swapped")
  expect tab.texts(css(".chances li")) == ["0% slight blur", "88% borrowed", "12% pure guess"]
}

test "a blank room is put down to a guess" {
  tab = open_with(week_of(42, mixed_picks))
  tab.click("Sunday, glimpse 5: blank")
  expect tab.texts(css(".story")) == ["This one is best explained as a guess."]
}

test "a wide miss is sharp if blur is its likeliest cause, and no room is blank to fill a share" {
  tab = open_with(week_of(42, picks: [0, 15, 345, 45, 60, 30]))
  tab.click("Thursday, glimpse 5: sharp")
  expect tab.texts(css(".story")) == ["You most likely had this very window in mind."]
  expect tab.texts(css(".tally span"))[2] == "0 blank" and tab.count(css(".window .fog")) == 0
}

test "every room is drawn as the largest chance that it shows, and is doubtful just under 60%" {
  set_time_limit(120s)
  tab = open_with(Player { swaps: 0.3, guesses: 0.3, blur: 20.0 }.play(42, seed: 1))
  var seen = Set<(Int, Bool)>(), counts = [0; 3]
  for room in 0..42 {
    tab.click(css("#door-{room}"))
    shown = tab.texts(css(".chances li")).filter_map(text => text.cut('%').0.to_int())
    largest = shown.max() else panic("no chance is shown")
    kind = shown.find(largest) else panic("the largest is one of them")
    (word, mark) = [("sharp", ".silhouette"), ("swapped", ".arrows"), ("blank", ".fog")][kind]
    expect tab.texts(css("h3"))[0].ends_with(word)
    expect tab.count(css(".window[data-room='{room}'] {mark}")) == 1
    expect tab.has_text(css(".story"), "doubtful") == (largest < 60)
    expect not tab.has_text(css(".story"), "shares")
    seen.add((kind, largest < 60))
    counts[kind] += 1
  }

  expect seen.size == 6
  expect tab.texts(css(".tally span"))
    == ["{counts[0]} sharp", "{counts[1]} swapped", "{counts[2]} blank"]
}

test "the arrow keys go from room to room, and stop at the walls" {
  tab = open_with(week_of(42, mixed_picks))
  tab.focus("Monday, glimpse 1: sharp")
  for key in ["left", "down", "up", "up", "right"] { tab.press(key) }
  expect tab.texts(css("h3")) == ["Wednesday, glimpse 2: sharp"]
  expect tab.is_focused(css("#door-13"))
}

test "Enter or Space opens the room that has the focus, and the arrows stop at the far corner" {
  tab = open_with(week_of(42, mixed_picks))
  expect tab.texts(css("[role=tab][aria-selected=true]")) == ["Shares"]
  tab.press_in(css("#door-0"), each("enter", "space"))
  expect tab.texts(css("[role=tab][aria-selected=true]")) == ["Rooms"]
  expect tab.texts(css("h3")) == ["Monday, glimpse 1: sharp"]

  for _ in 0..7 { tab.press("up") }
  for _ in 0..6 { tab.press("right") }
  expect tab.texts(css("h3")) == ["Sunday, glimpse 6: sharp"] and tab.is_focused(css("#door-41"))
}

test "Alt+Left leaves the chosen room as it is" {
  tab = open_with(week_of(42, mixed_picks))
  tab.click("Monday, glimpse 4: sharp")
  tab.press("alt+left")
  expect tab.texts(css("h3")) == ["Monday, glimpse 4: sharp"]
  tab.press("left")
  expect tab.texts(css("h3")) == ["Monday, glimpse 3: swapped"]
}

test "a replay has the scene's own lights, and outlines the one that was asked about" {
  played = Player { swaps: 0.2, guesses: 0.2, blur: 15.0 }.play(42, seed: 1)
  tab = open_with(played)
  for room in 30..36 {
    question = played.answers[room].question
    tab.click(css("#door-{room}"))
    expect number_in(tab, ".small-building .outline", "data-room") == question.target().room
    for light in question.scene.lights {
      expect fill_of(tab, ".was-lit:nth-child({light.room + 1})") == paint(light.hue)
      kind = if light == question.target() { ".target" } else { ".neighbor" }
      expect fill_of(tab, "{kind}[transform='rotate({light.hue})']") == paint(light.hue)
    }
  }
}
