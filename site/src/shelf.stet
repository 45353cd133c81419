// The diary's pages in the browser's storage. Each has a key of its own, so that damage to one
// can't reach another.
import json

import ./diary { Finished, Number, Page, Pages }
import ./week { Week }

pub const prefix = "diary/"
pub const erased_mark = "erased"

fn key_of(number: Number) -> Text { "{prefix}{number}" }

pub fn read() -> Pages {
  var pages: Pages = Map()
  for number in numbers() {
    if Storage.get(:local, key_of(number)) is some(text) { pages[number] = parse_page(text) }
  }

  pages
}

pub fn has_page(number: Number) -> Bool { numbers().has(number) }

// The highest number that has a page, even a damaged or erased one, or else 0.
pub fn highest_number() -> Int { numbers().max() else 0 }

fn numbers() -> List<Number> { Storage.keys(:local).filter_map(key => parse_key(key)) }

fn parse_key(key: Str) -> Number? { Number.of(try (try key.strip_prefix(prefix)).to_int()) }

fn parse_page(text: Str) -> Page {
  if text == erased_mark { return :erased }
  found = json.try_decode<Week>(text) else return :damaged
  if found.is_over() { :kept(found) } else { :damaged }
}

// Does nothing if the number already has a page, or if there's no room.
pub fn file(number: Number, finished: Finished) {
  claim before Storage.set_if_unchanged(_, _, expected, _) { expected is none }

  _ = Storage.set_if_unchanged(:local, key_of(number), none, json.encode<Week>(finished))
}

// Returns false, and changes nothing, if there's no room.
pub fn erase(number: Number) -> Bool { Storage.set(:local, key_of(number), erased_mark) }
