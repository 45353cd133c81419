import test_tabs { BrowserTab, css, wait }

import ./helpers { Player, fading_week, mixed_picks, week_of }
import ./play_helpers { start_playing, watch_and_answer }
import ./screen_helpers { fill_of, paint }
import ./storage_helpers { open_with }

with test_tabs

test "a whole week of true answers ends with every room sharp" {
  set_time_limit(180s)
  tab = start_playing()
  for evening in 0..7 {
    for glimpse in 0..6 {
      watch_and_answer(tab, error: glimpse - 3)
      expect tab.count(css(".light")) == evening + 2
      tab.click("Next")
    }

    expect tab.count(css(".shares")) == if evening >= 3 { 1 } else { 0 }
    if evening == 6 { break }
    tab.click(css("button.primary"))
    wait(1s)
    tab.click("Look up")
  }

  expect tab.texts(css(".tally span")) == ["42 sharp", "0 swapped", "0 blank"]
  expect tab.texts(css(".shares strong")) == ["100%", "0%", "0%"]
}

test "the building has the rooms that its words and shares say" {
  tab = open_with(week_of(42, mixed_picks))
  expect tab.texts(css(".tally span")) == ["28 sharp", "7 swapped", "7 blank"]
  expect [".silhouette", ".arrows", ".fog"].map(mark => tab.count(css(".window {mark}")))
    == [28, 7, 7]
  expect tab.texts(css(".shares strong")) == ["66%", "14%", "20%"]

  for floor in 0..7 {
    window = List.filled_by(6, i => ".window[data-room='{floor * 6 + i}']")
    expect fill_of(tab, "{window[1]} .light") == paint(358)
    expect fill_of(tab, "{window[2]} .light") == paint(45)
    expect fill_of(tab, "{window[2]} .own-color") == paint(0)
    expect tab.count(css("{window[4]} .fog")) == 1
  }
}

test "the counts, the chart and the copied result follow the rooms, and not the shares" {
  tab = open_with(week_of(42, picks: [0, 10, 350, 45, 55, 35]))
  expect tab.texts(css(".tally span")) == ["21 sharp", "21 swapped", "0 blank"]
  expect tab.has_text(
    css(".note"),
    "Counts and shares can differ, since each room shows only its likeliest cause.",
  )
  for room in 0..42 {
    mark = if room % 6 < 3 { ".silhouette" } else { ".arrows" }
    expect tab.count(css(".window[data-room='{room}'] {mark}")) == 1
  }

  tab.click("Misses")
  expect [".dot.blur", ".dot.swap", ".dot.guess"].map(dot => tab.count(css(dot))) == [21, 21, 0]
  tab.click("Copy my result")
  expect (tab.copied() else "").lines()[1..8].all(floor => floor == "🟨🟨🟨🔁🔁🔁")
}

test "a player who never had the right color isn't told how blurred it was" {
  tab = open_with(week_of(42, picks: [45]))
  expect tab.texts(css(".shares strong")) == ["0%", "100%", "0%"]
  expect tab.texts(css(".gloss"))[0] == "The right color, a little off"
  expect tab.texts(css(".tally span")) == ["0 sharp", "42 swapped", "0 blank"]
}

test "the building can be lit as it really was, and back again" {
  played = Player { swaps: 0.2, guesses: 0.2, blur: 15.0 }.play(42, seed: 1)
  tab = open_with(played)
  tab.click("As it was")
  for room, given in played.answers {
    expect fill_of(tab, ".window[data-room='{room}'] .light") == paint(given.truth())
  }

  expect tab.count(css(".window .arrows, .window .fog")) == 0
  tab.click("As you kept it")
  expect tab.count(css(".window .arrows")) > 0 and tab.count(css(".window .fog")) > 0
}

// How far the filter that a room's window uses smears it, or 0 if it has none.
fn haze_of(tab: BrowserTab, room: Int) -> F64 {
  hazy = css(".window[data-room='{room}'] .hazy")
  if tab.count(hazy) == 0 { return 0.0 }
  filter = tab.attribute(hazy, "filter")?.replace("url(", "").replace(")", "") else ""
  tab.attribute(css("{filter} > *"), "stdDeviation")?.to_float() else panic("it has no blur")
}

test "a sharp room is hazier the more it missed by, in its pick's color, and crisp as it was" {
  tab = open_with(fading_week())
  expect haze_of(tab, 0) == 0.0 and 0.0 < haze_of(tab, 3) < haze_of(tab, 1) < haze_of(tab, 5)
  expect haze_of(tab, 1) == haze_of(tab, 2)
  expect fill_of(tab, ".window[data-room='5'] .hazy .light") == paint(15)
  expect tab.has_text(css(".note"), "A sharp room is hazier the further off your pick was.")

  tab.click("As it was")
  expect tab.count(css(".hazy")) == 0
}

test "the ending links each cause's two names" {
  tab = open_with(week_of(42, mixed_picks))
  for cause in Cause.all {
    expect tab.texts(css(".note"))[0]
      .lower_ascii()
      .contains("{cause.room_word} is {cause.title.lower_ascii()}")
  }
}

test "the tabs stay where they are, whichever is chosen" {
  tab = open_with(week_of(42, mixed_picks))
  tab.resize(1366, 1000)
  place = tab.bounding_box(css("[role=tablist]"))
  for choice in ["Rooms", "Wednesday, glimpse 3: swapped", "Misses", "Method"] {
    tab.click(choice)
    expect tab.bounding_box(css("[role=tablist]")) == place
  }
}

test "the method says what becomes of an interrupted glimpse" {
  tab = open_with(week_of(42, mixed_picks))
  tab.click("Method")
  expect tab.has_text(css(".method"), "An interrupted glimpse doesn't count.")
  expect tab.has_text(css(".method"), "skipping hard ones flatters the shares.")
}

test "the method says that a window isn't asked about twice running" {
  tab = open_with(week_of(42, mixed_picks))
  tab.click("Method")
  expect tab.has_text(css(".method"), "A window isn't asked about twice running")
}

test "a new week can be started from the ending" {
  tab = open_with(week_of(42, mixed_picks))
  tab.click("Start a new week")
  expect tab.is_visible("Monday evening") and tab.count(css("dialog")) == 0
}

test "the result is copied with Sunday on top, as in the picture" {
  // Sunday's third pick is a plain guess too.
  tab = open_with(week_of(42, List.filled_by(42, i => if i == 38 {
    337
  } else {
    mixed_picks[i % 6]
  })))

  tab.click("Copy my result")
  expect tab.copied()
    == "The Color of That Window\n🟨🟨⬛🟨⬛🟨\n"
      + "🟨🟨🔁🟨⬛🟨\n".repeat(6)
      + "🟨 66% slight blur\n🔁 12% borrowed\n⬛ 22% pure guess"
  expect tab.is_visible("Copied. Paste it to a friend.")
}
