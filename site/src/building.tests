// The other page tests know a window by its label. These see where things really are on the screen.
import json
import test_tabs { BoundingBox, BrowserTab, css, open_blank_tab, wait }

import ./helpers { mixed_picks, week_of }
import ./play_helpers { start_playing, watch }
import ./screen_helpers { outlined_room }

with test_tabs

fn surrounds(outer: BoundingBox, inner: BoundingBox) -> Bool {
  outer.x < inner.x
    and outer.y < inner.y
    and outer.x + outer.width > inner.x + inner.width
    and outer.y + outer.height > inner.y + inner.height
}

// Whether a frame goes all round the room's window, and touches no other.
fn frames_only(frame: BoundingBox, windows: [BoundingBox], room: Int) -> Bool {
  surrounds(frame, windows[room]) and windows.count(window => frame.overlaps(window)) == 1
}

fn windows_of(tab: BrowserTab) -> List<BoundingBox> {
  windows = tab.bounding_boxes(css(".window :is(.dark-glass, .light, .fog)"))
  expect windows.size == 42
  windows
}

test "a question's outline goes round its own window, and no other" {
  tab = start_playing()
  _ = watch(tab)
  wait(1s)
  expect frames_only(tab.bounding_box(css(".outline rect")), windows_of(tab), outlined_room(tab))
}

test "each room's button and outline go round its own window, and no other" {
  set_time_limit(120s)
  tab = open_blank_tab()
  tab.set_reduced_motion(true)
  tab.store(:local, "week", json.encode(week_of(42, mixed_picks)))
  tab.visit("/")
  windows = windows_of(tab)
  for room, door in tab.bounding_boxes(css(".door")) {
    expect frames_only(door, windows, room)
    tab.click(css("#door-{room}"))
    expect frames_only(tab.bounding_box(css(".building .outline rect")), windows_of(tab), room)
  }
}
