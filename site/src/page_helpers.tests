// Ways for a page test to see the page as a player does, and to play it.
import json
import test_tabs { BrowserTab, css, open_blank_tab, open_tab, wait }

import ./helpers { week_of }
import ./hue { Hue }
import ./save { Save }
import ./scene { Light }
import ./week { Week }

// Opens the page, and goes as far as Monday's first glimpse.
pub fn start_playing() -> BrowserTab {
  tab = open_tab("/")
  tab.click("Begin on Monday")
  tab.click("Look up")
  tab
}

pub fn open_with(played: Week) -> BrowserTab {
  tab = open_blank_tab()
  tab.store(:local, "week", json.encode(played))
  tab.visit("/")
  tab
}

pub fn saved_week(tab: BrowserTab) -> Week {
  json.try_decode<Week>(tab.stored(:local, "week") else "") else panic("no week is saved")
}

pub fn number_in(tab: BrowserTab, selector: Str, attribute: Str) -> Int {
  tab.attribute(css(selector), attribute)?.to_int() else panic("{selector} has no {attribute}")
}

pub fn fill_of(tab: BrowserTab, selector: Str) -> Text {
  tab.attribute(css(selector), "fill") else panic("{selector} has no fill")
}

// A color as the page writes it, with its opacity at the end.
pub fn paint(shade: Hue) -> Text { "{hue.color(shade)}ff" }

// The windows that are lit, with their hues read back from the colors that are drawn.
pub fn lights_shown(tab: BrowserTab) -> List<Light> {
  var lights = List<Light>()
  for room in 0..42 {
    selector = ".window[data-room='{room}'] .light"
    if tab.count(css(selector)) == 0 { continue }
    shade = paints.find(fill_of(tab, selector)) else panic("that color isn't on the wheel")
    lights.push(Light { room, hue: shade })
  }

  lights
}

const paints = List.filled_by(360, shade => paint(shade))

// Lights in a form that can be compared with those that were shown. A few hues share their paint
// with the next, and so are read back a degree out.
pub fn as_drawn(lights: [Light]) -> List<(Int, Text)> {
  lights.map(light => (Int(light.room), paint(light.hue))).sorted()
}

// Sits through a glimpse that has just begun, and returns the lights that it showed.
pub fn watch(tab: BrowserTab) -> List<Light> {
  wait(1s)
  lights = lights_shown(tab)
  wait(2.3s)
  lights
}

pub fn outlined_room(tab: BrowserTab) -> Int { number_in(tab, ".outline", "data-room") }

// How far an element is rotated, in degrees.
pub fn rotation_of(tab: BrowserTab, selector: Str) -> Int {
  transform = tab.attribute(css(selector), "transform") else panic("{selector} isn't rotated")
  transform.replace("rotate(", "").replace(")", "").to_int() else panic("it has another transform")
}

// Moves the pointer to where a hue is drawn on the wheel.
pub fn point_at_hue(tab: BrowserTab, shade: Hue, radius: F64 = 111.0) {
  angle = F64(shade + rotation_of(tab, ".ring")).to_radians()
  tab.point_at(css(".picker"), radius * angle.sin(), -radius * angle.cos())
}

pub fn pick_hue(tab: BrowserTab, shade: Hue) {
  point_at_hue(tab, shade)
  tab.pointer_down()
  tab.pointer_up()
}

// The outlined window's light, out of those that were seen.
pub fn target_among(tab: BrowserTab, lights: [Light]) -> Light {
  room = outlined_room(tab)
  lights.first_where(light => light.room == room) else panic("a dark window is outlined")
}

// Sits through a glimpse that has just begun, and answers `error` degrees from the truth.
pub fn answer_glimpse(tab: BrowserTab, error: Int = 0) {
  target = target_among(tab, watch(tab))
  pick_hue(tab, hue.turn(target.hue, error))
  tab.click("That's it")
  wait(1s)
}

// Answers with whatever color is near the top of the wheel. Unlike a pointer, it needs no Chromium.
pub fn answer_by_keys(tab: BrowserTab) {
  tab.press("right")
  tab.press("enter")
  wait(1s)
}

// Gives the next answer, from the first screen or the last answer, and returns the hue it picked.
// After a finished week, it starts the next.
pub fn give_answer(tab: BrowserTab) -> Int {
  while not tab.is_visible("Watch the building") {
    wait(1s)
    is_over = tab.is_visible("The building you remember")
    tab.click(if is_over { "Start a new week" } else { css("button.hub, button.primary") })
  }

  wait(4s)
  tab.press("right")
  picked = number_in(tab, ".picker", "aria-valuenow")
  tab.press("enter")
  wait(1s)
  picked
}

pub fn picks_of(played: Week) -> List<Int> { played.answers.map(given => Int(given.picked)) }

pub type Texts = Map<Text, Text>

pub fn stored_texts(tab: BrowserTab) -> Texts {
  Map.of(tab.stored_keys(:local), key => (key, tab.stored(:local, key) else panic("it's listed")))
}

// Opens a tab with the texts that were stored at an earlier moment, as a killed browser does.
pub fn open_after_crash(on_disk: Texts) -> BrowserTab {
  tab = open_blank_tab()
  for key in tab.stored_keys(:local) { tab.store(:local, key, none) }
  for key, text in on_disk { tab.store(:local, key, text) }
  tab.visit("/")
  wait(1s)
  tab
}

// Fills Chromium's real storage, so that it has room for just this many more characters.
pub fn leave_room(tab: BrowserTab, room: Int) {
  tab.store(:local, "filler", "")
  used = tab.stored_keys(:local).sum(key => key.size + (tab.stored(:local, key)?.size else 0))
  tab.store(:local, "filler", "x".repeat(5 * 1024 * 1024 - used - room))
}

pub fn warns_of_storage(tab: BrowserTab) -> Bool { tab.screen().contains("storage is full") }

// The weeks that have a page in storage, oldest first.
pub fn filed_weeks(tab: BrowserTab) -> List<(Int, Week)> {
  var weeks = List<(Int, Week)>()
  for number in 1..=40 {
    text = tab.stored(:local, "diary/{number}") else continue
    if json.try_decode<Week>(text) is some(found) { weeks.push((number, found)) }
  }

  weeks
}

// Saves all of a week but its last answer, as another tab would, and then gives that one here.
pub fn finish_by_hand(tab: BrowserTab) {
  store_answers(tab, week_of(41, picks: [0]))
  give_last_answer(tab)
}

pub fn give_last_answer(tab: BrowserTab) {
  wait(1s)
  tab.click("Carry on with Sunday")
  wait(1s)
  tab.click("Look up")
  wait(4s)
  answer_by_keys(tab)
}

// Adds a week's answers to the save, whose own week must be empty, as another tab would.
pub fn store_answers(tab: BrowserTab, played: Week, is_heard: Bool = true) {
  var saved = json.decode_saved<Save>(tab.stored(:local, "week") else "\{}")
  for given in played.answers { expect saved.record(given, 0) }
  tab.store(:local, "week", json.encode(saved), is_heard: is_heard)
}

// Opens the page after these weeks have been played in turn. Only the last may be unfinished.
pub fn open_after(weeks: [Week]) -> BrowserTab {
  tab = open_with(weeks[0])
  for played in weeks[1..] {
    wait(1s)
    tab.click("Start a new week")
    store_answers(tab, played)
  }

  wait(1s)
  tab
}

// The three percentages that a selector finds, as in "60/0/40".
pub fn shares_in(tab: BrowserTab, selector: Str) -> Text {
  tab.texts(css(selector)).join("/").replace("%", "")
}

// What the diary lists, as in "Week 1: 60/0/40".
pub fn listed_weeks(tab: BrowserTab) -> List<Text> {
  tab.texts(css(".cards h3")).map(name => {
    "{name}: {shares_in(tab, "[data-week='{name.replace("Week ", "")}'] b")}"
  })
}

// Each row of the diary's chart, as in "Mon–Thu (2 to 5 residents, 24 answers): 100/0/0".
pub fn crowd_rows(tab: BrowserTab) -> List<Text> {
  (names, sizes) = (tab.texts(css(".crowds h3")), tab.texts(css(".about small")))
  List.filled_by(names.size, i => {
    "{names[i]} ({sizes[i]}): {shares_in(tab, ".crowds > li:nth-child({i + 1}) strong")}"
  })
}

// The diary's pooled shares, as in "2 weeks, 84 answers: 55/21/24".
pub fn all_together(tab: BrowserTab) -> Text {
  "{tab.texts(css(".together .count")).join("")}: {shares_in(tab, ".together strong")}"
}
