// Ways for a page test to play, as a player does.
import test_tabs { BrowserTab, css, open_tab, wait }

import ./hue { Hue }
import ./scene { Light }
import ./screen_helpers { is_read_back_exactly, lights_shown, number_in, rotation_of, target_among }

// Waits before each button, since the page ignores a press that comes right after another.
pub fn wait_and_click(tab: BrowserTab, buttons: [Str]) {
  for button in buttons {
    wait(1s)
    tab.click(button)
  }
}

// Opens the page, and goes as far as Monday's first glimpse.
pub fn start_playing() -> BrowserTab {
  tab = open_tab("/")
  tab.click("Begin on Monday")
  tab.click("Look up")
  tab
}

// Sits through a glimpse that has just begun, and returns the lights that it showed.
pub fn watch(tab: BrowserTab) -> List<Light> {
  wait(1s)
  lights = lights_shown(tab)
  wait(2.3s)
  lights
}

// The same, for a test that needs the scene's very hues. If one of them can't be read back exactly,
// it looks away, which throws that glimpse away, and takes another.
pub fn watch_for_exact_hues(tab: BrowserTab) -> List<Light> {
  for _ in 0..50 {
    wait(1s)
    lights = lights_shown(tab)
    if lights.all(light => is_read_back_exactly(light.hue)) {
      wait(2.3s)
      return lights
    }

    tab.hide()
    tab.show()
    wait_and_click(tab, ["Look up"])
  }

  panic("no scene could be read back exactly")
}

// Moves the pointer to where a hue is drawn on the wheel.
pub fn point_at_hue(tab: BrowserTab, shade: Hue, radius: F64 = 111.0) {
  angle = F64(shade + rotation_of(tab, ".ring")).to_radians()
  tab.point_at(css(".picker"), radius * angle.sin(), -radius * angle.cos())
}

pub fn pick_hue(tab: BrowserTab, shade: Hue) {
  point_at_hue(tab, shade)
  tab.pointer_down()
  tab.pointer_up()
}

// Answers the question that's being put, with whatever color is near the top of the wheel. It uses
// the keys, which unlike a pointer need no Chromium.
pub fn answer_question(tab: BrowserTab) {
  tab.press("right")
  tab.press("enter")
  wait(1s)
}

// Sits through a glimpse that has just begun, and answers exactly `error` degrees from the truth.
pub fn watch_and_answer(tab: BrowserTab, error: Int = 0) {
  target = target_among(tab, watch_for_exact_hues(tab))
  pick_hue(tab, hue.turn(target.hue, error))
  tab.click("That's it")
  wait(1s)
}

// Presses on from any screen between glimpses, watches one, answers it, and returns the hue that it
// picked. After a finished week, it starts the next.
pub fn play_next_glimpse(tab: BrowserTab) -> Int {
  while not tab.is_visible("Watch the building") {
    wait(1s)
    is_over = tab.is_visible("The building you remember")
    tab.click(if is_over { "Start a new week" } else { css("button.hub, button.primary") })
  }

  wait(4s)
  tab.press("right")
  picked = number_in(tab, ".picker", "aria-valuenow")
  tab.press("enter")
  wait(1s)
  picked
}

// Gives a week's 42nd answer, from a first screen that has to offer Sunday.
pub fn carry_on_and_finish_week(tab: BrowserTab) {
  wait_and_click(tab, ["Carry on with Sunday", "Look up"])
  wait(4s)
  answer_question(tab)
}
