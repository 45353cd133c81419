import test_tabs { css }

import ./page_helpers {
  fill_of, lights_shown, outlined_room, paint, pick_hue, rotation_of, start_playing, target_among,
  watch,
}

with test_tabs

expect [0, 5, 6, 30, 31, 180].map(miss => praise(miss))
  == ["Spot on", "Spot on", "Very close", "Close", "Some way off", "Far off"]

test "an answer brings the lights back, and shows how far off it was" {
  tab = start_playing()
  lights = watch(tab)
  target = target_among(tab, lights)
  picked = hue.turn(target.hue, -12)
  pick_hue(tab, picked)
  tab.click("That's it")

  expect lights_shown(tab) == lights and outlined_room(tab) == target.room
  expect tab.texts(css(".prompt h2, .prompt strong")) == ["Very close", "12° apart"]
  expect fill_of(tab, ".truth rect") == paint(target.hue)
    and fill_of(tab, ".pick rect") == paint(picked)
  expect rotation_of(tab, ".target") == target.hue and rotation_of(tab, ".knob") == picked
  expect tab.attribute(css(".miss"), "d") == dial.arc(target.hue, -12)
  expect tab.count(css(".lookalike, .lookalike-frame")) == 0
}

test "a pick that's like another window points that window out" {
  tab = start_playing()
  lights = watch(tab)
  other = lights.first_where(light => light.room != outlined_room(tab)) else panic("two are lit")
  pick_hue(tab, other.hue)
  tab.click("That's it")

  expect tab.is_visible("That's like another window")
  expect rotation_of(tab, ".neighbor.lookalike") == other.hue
  expect tab.attribute(css(".lookalike-frame"), "transform") == facade.place(other.room)
}
