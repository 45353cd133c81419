// Ways for a page test to put things in the browser's storage, and to see what's there.
import json
import test_tabs { BrowserTab, open_blank_tab, wait }

import ./save { Save }
import ./week { Week }

pub fn open_with(played: Week) -> BrowserTab {
  tab = open_blank_tab()
  tab.store(:local, "week", json.encode(played))
  tab.visit("/")
  tab
}

// Opens the page after these weeks have been played in turn. Only the last may be unfinished.
pub fn open_after(weeks: [Week]) -> BrowserTab {
  tab = open_with(weeks[0])
  for played in weeks[1..] {
    wait(1s)
    tab.click("Start a new week")
    store_answers(tab, played)
  }

  wait(1s)
  tab
}

// Adds a week's answers to the save, whose own week must be empty, as another tab would.
pub fn store_answers(tab: BrowserTab, played: Week, is_heard: Bool = true) {
  var saved = json.decode_saved<Save>(tab.stored(:local, "week") else "\{}")
  for given in played.answers { expect saved.record(given, 0) }
  tab.store(:local, "week", json.encode(saved), is_heard: is_heard)
}

// Fills Chromium's real storage, so that it has room for just this many more characters.
pub fn leave_room(tab: BrowserTab, room: Int) {
  tab.store(:local, "filler", "")
  used = tab.stored_keys(:local).sum(key => key.size + (tab.stored(:local, key)?.size else 0))
  tab.store(:local, "filler", "x".repeat(5 * 1024 * 1024 - used - room))
}

pub fn saved_week(tab: BrowserTab) -> Week {
  json.try_decode<Week>(tab.stored(:local, "week") else "") else panic("no week is saved")
}

pub fn picks_of(played: Week) -> List<Int> { played.answers.map(given => Int(given.picked)) }

// The weeks that have a page in storage, oldest first.
pub fn filed_weeks(tab: BrowserTab) -> List<(Int, Week)> {
  var weeks = List<(Int, Week)>()
  for number in 1..=40 {
    text = tab.stored(:local, "diary/{number}") else continue
    if json.try_decode<Week>(text) is some(found) { weeks.push((number, found)) }
  }

  weeks
}

pub fn numbers_filed(tab: BrowserTab) -> List<Int> { filed_weeks(tab).map(filed => filed.0) }

pub type Texts = Map<Text, Text>

pub fn stored_texts(tab: BrowserTab) -> Texts {
  Map.of(tab.stored_keys(:local), key => (key, tab.stored(:local, key) else panic("it's listed")))
}

// Opens a tab with the texts that were stored at an earlier moment, as a killed browser does.
pub fn open_after_crash(on_disk: Texts) -> BrowserTab {
  tab = open_blank_tab()
  for key in tab.stored_keys(:local) { tab.store(:local, key, none) }
  for key, text in on_disk { tab.store(:local, key, text) }
  tab.visit("/")
  wait(1s)
  tab
}
