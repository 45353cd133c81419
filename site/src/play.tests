import test_tabs { css, wait }

import ./page_helpers { outlined_room, start_playing, watch }

with test_tabs

test "the windows light up together, go dark together, and only then is one outlined" {
  tab = start_playing()
  for (time, lights, outlines) in [
    (750ms, 0, 0),
    (100ms, 2, 0),
    (1400ms, 2, 0),
    (100ms, 0, 0),
    (800ms, 0, 0),
    (100ms, 0, 1),
  ] {
    wait(time)
    expect tab.count(css(".light")) == lights and tab.count(css(".outline")) == outlines
  }

  expect tab.is_visible("What color was that window?")
}

test "the outlined window is one that was lit" {
  tab = start_playing()
  lights = watch(tab)
  expect lights.any(light => light.room == outlined_room(tab))
}

test "a glimpse is thrown away if the tab is hidden during it" {
  tab = start_playing()
  wait(each(100ms, 1s, 2.5s))
  tab.hide()
  wait(10s)
  tab.show()
  expect tab.is_visible("You looked away, so that glimpse won't count.")
  expect tab.count(css(".light, .outline")) == 0

  tab.click("Look up")
  expect watch(tab).size == 2 and tab.count(css(".outline")) == 1
}

test "a question waits while the tab is hidden" {
  tab = start_playing()
  _ = watch(tab)
  tab.hide()
  tab.show()
  expect tab.is_visible("What color was that window?")
}
