// Keeps the week in progress and the diary in the browser, in step with each other, with other tabs
// and with the backup. If that replaces the week that's on show, it has the game leave it.
import json
import storage

import ./answer { Answer }
import ./backup
import ./diary { Diary, Number, Pages }
import ./game
import ./save { Save }
import ./shelf
import ./week { Week }

// Each screen says when a save has failed. The slot's own notice would lie over the building.
live saved = storage.slot(save.key, Save(), shows_notice: false, on.outside_change: game.leave())
pub live played: Week = @saved.value.week()
pub live week_number: Number? = @saved.value.number()
pub live is_save_unreadable: Bool = @saved.is_unreadable

// What was stored when this tab last tried to save, which is what any unsaved changes are built on.
var text_at_last_try: Text? = none
live other_saves = storage.watch(save.key, on.outside_change: give_way())

live held = @saved.value.held()
pub live finished_weeks: Diary = diary.of(shelf.pages, @held)

var has_filing_failed = false

// The save, a diary page or the backup couldn't be kept. Storage may be full, or turned off.
pub live is_storage_failing: Bool = @saved.has_failed or @has_filing_failed or backup.has_failed

// Returns false if the week doesn't take the answer, as when another tab has played on.
pub fn record(given: Answer) -> Bool {
  // What's saved is the question that's being put, with the color that was picked.
  proved require game.phase == :asking(given.question, pick: given.picked)

  highest = shelf.highest_number()
  change_save(it => it.record(given, highest))
}

// Returns false, and drops nothing, if what's saved is no longer the week that was agreed to.
pub fn give_up(agreed: Week) -> Bool { change_save(it => it.give_up(agreed)) }

// Returns false, and changes nothing, if another tab has already begun the next week.
pub fn start_next() -> Bool {
  (highest, pages) = (shelf.highest_number(), shelf.read())
  change_save(it => {
    is_fresh = it.start_next(highest)
    it.release(pages)
    is_fresh
  })
}

// Changes the newest save. If there's no room, this tab keeps the change, and saves it with the
// next.
fn change_save<R: Owned>(make_change: pure fn(edit Save) -> R) -> R {
  give_way()
  outcome = @saved.change(make_change)
  @text_at_last_try = Storage.get(:local, save.key)
  outcome
}

// Drops what this tab couldn't save, if another has saved since. Until it's set, a slot that has
// failed ignores that save, and refuses to write over it.
fn give_way() {
  text = Storage.get(:local, save.key)
  if not @saved.has_failed or text == @text_at_last_try { return }
  @text_at_last_try = text
  theirs = stored_save() else return @saved.set(@saved.value)
  @saved.set(theirs)
  game.leave()
}

fn stored_save() -> Save? { json.try_decode<Save>(try Storage.get(:local, save.key)) }

task keep_diary_in_step {
  restart on @saved.value, shelf.pages

  catch_up()
}

// Takes each finished week from the save to the shelf, by the steps that save.stet describes.
fn catch_up() {
  @has_filing_failed = false
  if not @saved.has_failed and @saved.value.is_in_step(shelf.pages) { return }

  // The save is about to let go of weeks, so it has to see any write that this tab has missed.
  shelf.refresh()

  // If a week were filed before its number was saved, a reload could file it under a second one.
  if not settle(copy shelf.pages) { return }
  shelf.file(@saved.value.held())
  release_filed_weeks()
}

// Numbers the week if it's finished, and lets go of those that these pages have filed or erased.
// Returns whether that was saved.
fn settle(take pages: Pages, is_undone_if_unsaved: Bool = false) -> Bool {
  highest = shelf.highest_number()
  earlier = change_save(it => {
    found = copy it
    it.give_number(highest)
    it.release(pages)
    found
  })

  if earlier.week().is_over() and not @played.is_over() { game.leave() }
  is_saved = not @saved.has_failed
  if not is_saved and is_undone_if_unsaved { @saved.set(earlier) }
  is_saved
}

// A week that the save still holds with no page is one that there was no room to file.
fn release_filed_weeks() {
  pages = copy shelf.pages
  change_save(it => it.release(pages))
  @has_filing_failed = @saved.value.held().any((number, _) => not shelf.pages.has(number))
}

// Erases a week of the diary, in a way that suits where it's stored. Returns false, and erases
// nothing, if that can't be saved.
pub fn erase_week(number: Number) -> Bool {
  give_way()
  is_erased = if shelf.has_page(number) {
    // The mark takes the page's place.
    shelf.erase(number)
  } else if stored_save() is some(stored) and number <= stored.last_number {
    // The stored save has it by this number, so a mark will do, if there's room for one.
    shelf.erase(number) or take_out_of_save(number)
  } else {
    // Its number was never saved. Its first answers may still be stored as the week in progress,
    // where a mark wouldn't reach them.
    take_out_of_save(number)
  }

  if is_erased { catch_up() }
  is_erased
}

// Saves the save without this week, which also makes room for its mark. Returns false, and changes
// nothing, if it can't.
fn take_out_of_save(number: Number) -> Bool {
  if not @held.has(number) { return false }
  var pages = shelf.read()
  pages[number] = :erased
  if not settle(pages, is_undone_if_unsaved: true) { return false }

  // The save's own count keeps the number from being used again, even if this fails.
  _ = shelf.erase(number)
  true
}

task keep_backup_in_step {
  restart on @saved.value, @saved.has_failed, shelf.pages

  await backup.read()

  // The backup writes straight to storage, and a tab's watchers don't hear its own writes.
  if backup.put_back() {
    give_way()
    shelf.refresh()
  }

  await backup.write()
}
