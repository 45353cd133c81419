// Ways for a page test to read what's on the screen. None of them changes anything.
import test_tabs { BrowserTab, css }

import ./hue { Hue }
import ./scene { Light }

pub fn number_in(tab: BrowserTab, selector: Str, attribute: Str) -> Int {
  tab.attribute(css(selector), attribute)?.to_int() else panic("{selector} has no {attribute}")
}

pub fn fill_of(tab: BrowserTab, selector: Str) -> Text {
  tab.attribute(css(selector), "fill") else panic("{selector} has no fill")
}

// How far an element is rotated, in degrees.
pub fn rotation_of(tab: BrowserTab, selector: Str) -> Int {
  transform = tab.attribute(css(selector), "transform") else panic("{selector} isn't rotated")
  transform.replace("rotate(", "").replace(")", "").to_int() else panic("it has another transform")
}

// A color as the page writes it, with its opacity at the end.
pub fn paint(shade: Hue) -> Text { "{hue.color(shade)}ff" }

const paints = List.filled_by(360, shade => paint(shade))

// The windows that are lit, with their hues read back from the colors that are drawn. Two hues can
// share a paint, as 74° and 75° do, and the second is then read back a degree out.
pub fn lights_shown(tab: BrowserTab) -> List<Light> {
  var lights = List<Light>()
  for room in 0..42 {
    selector = ".window[data-room='{room}'] .light"
    if tab.count(css(selector)) == 0 { continue }
    shade = paints.find(fill_of(tab, selector)) else panic("that color isn't on the wheel")
    lights.push(Light { room, hue: shade })
  }

  lights
}

pub fn is_read_back_exactly(shade: Hue) -> Bool { paints.count(it => it == paints[shade]) == 1 }

// Lights in a form that can be compared with those that were shown, whatever their hues.
pub fn as_drawn(lights: [Light]) -> List<(Int, Text)> {
  lights.map(light => (Int(light.room), paint(light.hue))).sorted()
}

pub fn outlined_room(tab: BrowserTab) -> Int { number_in(tab, ".outline", "data-room") }

// The outlined window's light, out of those that were seen.
pub fn target_among(tab: BrowserTab, lights: [Light]) -> Light {
  room = outlined_room(tab)
  lights.first_where(light => light.room == room) else panic("a dark window is outlined")
}

// How many answers the week's progress marks show.
pub fn answer_count(tab: BrowserTab) -> Int { tab.count(css(".pips .done")) }

pub fn has_notice(tab: BrowserTab, words: Str) -> Bool {
  tab.texts(css(".notice")).any(text => text.contains(words))
}

pub fn warns_of_storage(tab: BrowserTab) -> Bool { tab.screen().contains("storage is full") }

// The three percentages that a selector finds, as in "60/0/40".
pub fn shares_in(tab: BrowserTab, selector: Str) -> Text {
  tab.texts(css(selector)).join("/").replace("%", "")
}

// What the diary lists, as in "Week 1: 60/0/40".
pub fn listed_weeks(tab: BrowserTab) -> List<Text> {
  tab.texts(css(".cards h3")).map(name => {
    "{name}: {shares_in(tab, "[data-week='{name.replace("Week ", "")}'] b")}"
  })
}

// Each row of the diary's chart, as in "Mon–Thu (2 to 5 residents, 24 answers): 100/0/0".
pub fn crowd_rows(tab: BrowserTab) -> List<Text> {
  (names, sizes) = (tab.texts(css(".crowds h3")), tab.texts(css(".about small")))
  List.filled_by(names.size, i => {
    "{names[i]} ({sizes[i]}): {shares_in(tab, ".crowds > li:nth-child({i + 1}) strong")}"
  })
}

// The diary's pooled shares, as in "2 weeks, 84 answers: 55/21/24".
pub fn all_together(tab: BrowserTab) -> Text {
  "{tab.texts(css(".together .count")).join("")}: {shares_in(tab, ".together strong")}"
}
