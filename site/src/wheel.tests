import json
import random
import test_tabs { BrowserTab, css, wait }

import ./play_helpers { answer_question, pick_hue, point_at_hue, start_playing, watch }
import ./scene { Light }
import ./screen_helpers { answer_count, fill_of, lights_shown, outlined_room, paint, rotation_of }
import ./week { Week }

with test_tabs

fn at_a_question() -> BrowserTab {
  tab = start_playing()
  _ = watch(tab)
  tab
}

fn picked(tab: BrowserTab) -> Int { rotation_of(tab, ".knob") }

test "a press on the wheel picks the color that's drawn there, and the window tries it on" {
  tab = at_a_question()
  pick_hue(tab, 200)
  expect picked(tab) == 200 and fill_of(tab, ".knob") == paint(200)
  expect fill_of(tab, ".ring path:nth-child(101)") == paint(200)
  expect tab.attribute(css(".ring path:nth-child(101)"), "d") == dial.slice(200)
  expect lights_shown(tab) == [Light { room: outlined_room(tab), hue: 200 }]
}

test "the pick follows a drag, even off the wheel, and stays when it's let go" {
  tab = at_a_question()
  point_at_hue(tab, 10)
  tab.pointer_down()
  point_at_hue(tab, 80, radius: 175.0)
  tab.pointer_up()
  point_at_hue(tab, 300)
  expect picked(tab) == 80
}

test "a touch that's interrupted keeps its color, and gives no answer" {
  tab = at_a_question()
  tab.finger_down(css(".picker"), 0.0, -111.0)
  tab.finger_move(css(".picker"), 111.0, 0.0)
  tab.cancel_touch()
  point_at_hue(tab, 300)
  expect (picked(tab) + rotation_of(tab, ".ring")) % 360 == 90 and tab.is_visible("That's it")
}

test "there's no answer until a color is picked" {
  tab = at_a_question()
  point_at_hue(tab, 40, radius: 72.0)
  tab.pointer_down()
  tab.pointer_up()
  tab.press("enter")
  expect tab.count(css(".knob")) == 0 and tab.is_disabled("Pick a color")
}

test "a glimpse can be answered by the keyboard alone" {
  tab = at_a_question()
  for key in ["right", "right", "right", "left", "shift+right"] { tab.press(key) }
  expect (picked(tab) + rotation_of(tab, ".ring")) % 360 == 13
  tab.press("enter")
  expect tab.is_focused("Next")
  wait(1s)
  tab.press("enter")
  expect tab.is_visible("Watch the building")
}

test "the wheel has no colors during a glimpse, and is turned for the next question" {
  tab = at_a_question()
  first_turn = rotation_of(tab, ".ring")
  pick_hue(tab, 0)
  tab.click("That's it")
  wait(1s)
  tab.click("Next")
  expect tab.count(css(".ring")) == 0
  _ = watch(tab)
  expect rotation_of(tab, ".ring") != first_turn and tab.count(css(".knob")) == 0
}

test "the wheel is turned every way, and stays put while the answer is shown" {
  set_time_limit(120s)
  tab = at_a_question()
  var quarters = Set<Int>(), questions = 0
  while quarters.size < 4 {
    expect questions < 70
    questions += 1

    turn = rotation_of(tab, ".ring")
    quarters.add(turn / 90)
    answer_question(tab)
    expect tab.is_visible("Next") and rotation_of(tab, ".ring") == turn

    tab.store(:local, "week", json.encode(Week()))
    tab.click("Begin on Monday")
    wait(1s)
    tab.click("Look up")
    _ = watch(tab)
  }
}

test "a double click or a held Enter gives one answer, and doesn't skip past it" {
  tab = at_a_question()
  pick_hue(tab, 0)
  if each(true, false) {
    tab.double_click("That's it")
  } else {
    tab.key_down("enter")
    wait(1s)
    tab.key_repeat("enter")
    tab.key_up("enter")
  }

  expect tab.is_visible("Next") and answer_count(tab) == 1
}

test "a held Space gives one answer, and doesn't skip past it" {
  tab = at_a_question()
  pick_hue(tab, 0)
  tab.key_down("space")
  wait(1s)
  tab.key_repeat("space")
  tab.key_up("space")
  expect tab.is_visible("Next") and answer_count(tab) == 1
}

test "a drag goes on when another finger is lifted" {
  tab = at_a_question()
  tab.finger_down(css(".picker"), 0.0, -111.0)
  tab.finger_down(css(".picker"), 0.0, 72.0, finger: 2)
  tab.finger_up(finger: 2)
  tab.finger_move(css(".picker"), 111.0, 0.0)
  tab.finger_up()
  expect (picked(tab) + rotation_of(tab, ".ring")) % 360 == 90
}

test "a finger that pressed the ring moves the pick until it's lifted, and no other does" {
  set_time_limit(120s)
  tab = at_a_question()
  pick_hue(tab, hue.turn(0, -rotation_of(tab, ".ring")))

  // For each finger that's down, whether it came down on the ring.
  var pressed_ring = Map<Int, Bool>(), rng = random.new(1), angle = 0
  for _ in 0..80 {
    (finger, to, is_heads) = (rng.between(1, 3), 30 * rng.below(12), rng.below(2) == 0)
    (x, y) = (F64(to).to_radians().sin(), -F64(to).to_radians().cos())
    match pressed_ring.get(finger) {
      none => {
        radius = if is_heads { 111.0 } else { 72.0 }
        tab.finger_down(css(".picker"), radius * x, radius * y, finger: finger)
        pressed_ring[finger] = is_heads
        if is_heads { angle = to }
      }
      some(is_dragging) if is_heads => {
        tab.finger_move(css(".picker"), 125.0 * x, 125.0 * y, finger: finger)
        if is_dragging { angle = to }
      }
      some(_) => {
        tab.finger_up(finger: finger)
        _ = pressed_ring.swap_remove(finger)
      }
    }

    expect (picked(tab) + rotation_of(tab, ".ring")) % 360 == angle
  }
}

test "Alt, Ctrl or Meta with Left leaves the pick where it is" {
  tab = at_a_question()
  pick_hue(tab, 219)
  for key in ["alt+left", "ctrl+left", "meta+left"] {
    tab.press(key)
    expect picked(tab) == 219
  }

  tab.press("left")
  expect picked(tab) == 213
  tab.press("shift+left")
  expect picked(tab) == 212
}

fn spoken_value(tab: BrowserTab) -> Text? { tab.attribute(css(".picker"), "aria-valuetext") }

test "the right button picks nothing, and the wheel says what's picked as Up and Down move it" {
  tab = at_a_question()
  point_at_hue(tab, 200)
  tab.right_click(css(".picker"))
  expect tab.count(css(".knob")) == 0 and spoken_value(tab) == "No color yet"

  pick_hue(tab, 200)
  expect spoken_value(tab) == "teal, 200°"
  tab.press("up")
  expect spoken_value(tab) == "sky blue, 206°"
  for _ in 0..2 { tab.press("down") }
  expect spoken_value(tab) == "teal, 194°"
}
