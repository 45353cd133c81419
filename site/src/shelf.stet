// The diary's pages in the browser's storage. Each has a key of its own, so that damage to one
// can't reach another.
import json
import storage

import ./diary { Finished, Number, Page, Pages }
import ./week { Week }

pub const prefix = "diary/"
pub const erased_mark = "erased"

// The pages as this tab last read them, which it does after each write that it makes or hears of.
// A tab can miss a write, as when it's frozen, so don't let go of a week on the strength of these.
pub var pages = read()
live other_tabs = storage.watch(prefix, on.outside_change: refresh())

pub fn refresh() { @pages = read() }

// The pages that are in storage now.
pub fn read() -> Pages {
  var stored: Pages = Map()
  for number in numbers() {
    if Storage.get(:local, key_of(number)) is some(text) { stored[number] = parse_page(text) }
  }

  stored
}

pub fn has_page(number: Number) -> Bool { numbers().has(number) }

// The highest number that has a page, even a damaged or erased one, or else 0.
pub fn highest_number() -> Int { numbers().max() else 0 }

fn numbers() -> List<Number> { Storage.keys(:local).filter_map(key => parse_key(key)) }

fn key_of(number: Number) -> Text { "{prefix}{number}" }

fn parse_key(key: Str) -> Number? { Number.of(try (try key.strip_prefix(prefix)).to_int()) }

fn parse_page(text: Str) -> Page {
  if text == erased_mark { return :erased }
  found = json.try_decode<Week>(text) else return :damaged
  if found.is_over() { :filed(found) } else { :damaged }
}

// Leaves out a week whose number already has a page, or that there's no room for.
pub fn file(weeks: Map<Number, Finished>) {
  claim before Storage.set_if_unchanged(_, _, expected, _) { expected is none }

  for number, finished in weeks {
    _ = Storage.set_if_unchanged(:local, key_of(number), none, json.encode<Week>(finished))
  }

  refresh()
}

// Puts the mark in a page's place. Returns false, and changes nothing, if there's no room.
pub fn erase(number: Number) -> Bool {
  is_marked = Storage.set(:local, key_of(number), erased_mark)
  if is_marked { refresh() }
  is_marked
}
