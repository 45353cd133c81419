import json
import test_tabs { css, wait }

import ./helpers { Player }
import ./play_helpers { answer_question, start_playing, watch }
import ./screen_helpers { as_drawn, outlined_room }
import ./storage_helpers { open_with, saved_week }

with test_tabs

test "the windows light up together, go dark together, and only then is one outlined" {
  tab = start_playing()
  for (time, lights, outlines) in [
    (750ms, 0, 0),
    (100ms, 2, 0),
    (1400ms, 2, 0),
    (100ms, 0, 0),
    (800ms, 0, 0),
    (100ms, 0, 1),
  ] {
    wait(time)
    expect tab.count(css(".light")) == lights and tab.count(css(".outline")) == outlines
  }

  expect tab.is_visible("What color was that window?")
}

test "the outlined window is one that was lit" {
  tab = start_playing()
  lights = watch(tab)
  expect lights.any(light => light.room == outlined_room(tab))
}

// The rooms are dealt in a random order, so a page that always asked about a scene's first light
// would look fair. Only the saved answer shows which side of the die came up.
test "every side of the die comes up, and its window is outlined in the scene that was lit" {
  set_time_limit(120s)
  evening = each(Evening.monday, :thursday, :sunday)
  so_far = Player {}.play(Int(evening) * 6 + 1, seed: 1)
  tab = open_with(so_far)
  var sides = Set<Int>(), glimpses = 0
  while sides.size < evening.crowd {
    // A fair die takes this many throws less than once in ten million runs.
    expect glimpses < 150
    glimpses += 1

    tab.click("Carry on with {evening.title}")
    wait(1s)
    tab.click("Look up")
    (lights, room) = (watch(tab), outlined_room(tab))
    answer_question(tab)

    question = saved_week(tab).answers[so_far.answers.size].question
    expect as_drawn(question.scene.lights) == as_drawn(lights)
    expect question.target().room == room
    sides.add(question.scene.lights.find(question.target()) else panic("the target is a light"))

    // This takes the answer back, so that the evening never ends.
    tab.store(:local, "week", json.encode(so_far))
  }
}

test "each glimpse of an evening has its own rooms and its own colors" {
  tab = open_with(Player {}.play(36, seed: 1))
  tab.click("Carry on with Sunday")
  tab.click("Look up")
  var rooms = Set<List<Int>>(), hues = Set<List<Int>>()
  for _ in 0..6 {
    lights = watch(tab)
    rooms.add(lights.map(light => light.room))
    hues.add(lights.map(light => Int(light.hue)).sorted())
    answer_question(tab)
    tab.click("Next")
  }

  expect rooms.size == 6 and hues.size == 6
}

test "a reload doesn't bring back the scene that was just seen" {
  tab = start_playing()
  first = watch(tab)
  tab.reload()
  tab.click("Begin on Monday")
  tab.click("Look up")
  second = watch(tab)
  expect second.size == 2 and second != first
}

test "a glimpse is thrown away if the tab is hidden during it" {
  tab = start_playing()
  wait(each(100ms, 1s, 2.5s))
  tab.hide()
  wait(10s)
  tab.show()
  expect tab.is_visible("You looked away, so that glimpse won't count.")
  expect tab.count(css(".light, .outline")) == 0

  tab.click("Look up")
  expect watch(tab).size == 2 and tab.count(css(".outline")) == 1
}

test "a question waits while the tab is hidden" {
  tab = start_playing()
  _ = watch(tab)
  tab.hide()
  tab.show()
  expect tab.is_visible("What color was that window?")
}
