import json
import test_tabs { css, wait }

import ./dial
import ./facade
import ./helpers { Player }
import ./hue { Hue }
import ./play_helpers { answer_question, pick_hue, start_playing, watch, watch_for_exact_hues }
import ./scene { Light }
import ./screen_helpers { fill_of, lights_shown, outlined_room, paint, rotation_of, target_among }
import ./storage_helpers { open_with, saved_week }

with test_tabs

expect [0, 5, 6, 30, 31, 180].map(miss => praise(miss))
  == ["Spot on", "Spot on", "Very close", "Close", "Some way off", "Far off"]

test "an answer brings the lights back, and shows how far off it was" {
  tab = start_playing()
  lights = watch_for_exact_hues(tab)
  target = target_among(tab, lights)
  picked = hue.turn(target.hue, -12)
  pick_hue(tab, picked)
  tab.click("That's it")

  expect lights_shown(tab) == lights and outlined_room(tab) == target.room
  expect tab.texts(css(".prompt h2, .prompt strong")) == ["Very close", "12° apart"]
  expect fill_of(tab, ".truth rect") == paint(target.hue)
    and fill_of(tab, ".pick rect") == paint(picked)
  expect rotation_of(tab, ".target") == target.hue and rotation_of(tab, ".knob") == picked
  expect tab.attribute(css(".miss"), "d") == dial.arc(target.hue, -12)
  expect tab.count(css(".lookalike, .lookalike-frame")) == 0
}

test "the squares' key shows under the wheel after an answer, and doesn't move it" {
  (width, height) = each((360, 640), (844, 390), (820, 1180), (1366, 650))
  tab = start_playing()
  tab.resize(width, height)
  _ = watch(tab)
  wheel = tab.bounding_box(css(".controls"))
  expect tab.count(css(".marks-key")) == 0

  answer_question(tab)
  key = tab.bounding_box(css(".marks-key"))
  expect tab.bounding_box(css(".controls")) == wheel
  expect wheel.y + wheel.height <= key.y and key.y + key.height <= F64(height)
}

test "a pick that's like another window points that window out" {
  tab = start_playing()
  lights = watch_for_exact_hues(tab)
  other = lights.first_where(light => light.room != outlined_room(tab)) else panic("two are lit")
  pick_hue(tab, other.hue)
  tab.click("That's it")

  expect tab.is_visible("That's like another window")
  expect rotation_of(tab, ".neighbor.lookalike") == other.hue
  expect tab.attribute(css(".lookalike-frame"), "transform") == facade.place(other.room)
}

// A pick's miss in tens of degrees, rounded up, and whether it's more like another window.
fn kind_of(picked: Hue, target: Light, lights: [Light]) -> (Int, Bool) {
  miss = hue.distance(picked, target.hue)
  (miss.ceil_div(10), lights.any(light => hue.distance(picked, light.hue) < min(miss, 16)))
}

test "wherever an early pick lands, the page says where, and nothing about why" {
  set_time_limit(180s)
  so_far = Player {}.play(19, seed: 1)
  tab = open_with(so_far)

  // There are 19 sizes of miss, and the least two can't be like another window.
  var seen = Set<(Int, Bool)>(), glimpses = 0
  while seen.size < 36 {
    expect glimpses < 150
    glimpses += 1

    tab.click("Carry on with Thursday")
    wait(1s)
    tab.click("Look up")
    lights = watch(tab)
    target = target_among(tab, lights)
    picks = List<Hue>.filled_by(360, shade => shade)
    pick_hue(tab, picks.first_where(pick => not seen.has(kind_of(pick, target, lights))) else 0)
    tab.click("That's it")

    given = saved_week(tab).answers[19]
    kind = kind_of(given.picked, given.question.target(), given.question.scene.lights)
    seen.add(kind)
    heading = if kind.1 { "That's like another window" } else { praise(given.miss()) }
    key = "The little squares are the scene's colors. The outlined one was asked about."
      + if kind.1 { " The dashed one is like your pick." } else { "" }
    expect tab.texts(css(".panel > div"))
      == ["{heading} It was You said {given.miss()}° apart {key}", "Next"]
    tab.store(:local, "week", json.encode(so_far))
  }
}
