// Keeps the week in progress and the diary in the browser, in step with each other, with other tabs
// and with the backup. If that replaces the week that's on show, it has the game leave it.
import json
import storage

import ./answer { Answer }
import ./backup
import ./diary { Diary, Number, Pages }
import ./game
import ./save { Save }
import ./shelf
import ./week { Week }

// Each screen says when a save has failed. The slot's own notice would lie over the building.
live saved = storage.slot(save.key, Save(), shows_notice: false, on.outside_change: game.leave())
pub live played: Week = @saved.value.week()
pub live week_number: Number? = @saved.value.number()
pub live is_save_unreadable: Bool = @saved.is_unreadable

// What was stored when this tab last tried to save, which is what any unsaved changes are built on.
var text_at_last_try: Text? = none
live other_saves = storage.watch(save.key, on.outside_change: give_way())

var pages = shelf.read()
live other_tabs = storage.watch(shelf.prefix, on.outside_change: @pages = shelf.read())
live held = @saved.value.held()
pub live finished_weeks: Diary = diary.of(@pages, @held)

var has_filing_failed = false
pub live is_storage_full: Bool = @saved.has_failed or @has_filing_failed or backup.has_failed

// Returns false if the week doesn't take the answer, as when another tab has played on.
pub fn record(given: Answer) -> Bool {
  // What's saved is the question that's being put, with the color that was picked.
  proved require game.phase == :asking(given.question, pick: given.picked)

  highest = shelf.highest_number()
  change_save(it => it.record(given, highest))
}

// Returns false, and drops nothing, if what's saved is no longer the week that was agreed to.
pub fn abandon(agreed: Week) -> Bool { change_save(it => it.abandon(agreed)) }

// Returns false, and changes nothing, if another tab has already begun the next week.
pub fn start_next() -> Bool {
  (highest, filed) = (shelf.highest_number(), shelf.read())
  change_save(it => {
    is_fresh = it.start_next(highest)
    it.release(filed)
    is_fresh
  })
}

// Changes the newest save. If there's no room, this tab keeps the change, and saves it with the
// next.
fn change_save<R: Owned>(make_change: pure fn(edit Save) -> R) -> R {
  give_way()
  outcome = @saved.change(make_change)
  @text_at_last_try = Storage.get(:local, save.key)
  outcome
}

// Drops what this tab couldn't save, if another has saved since. Until it's set, a slot that has
// failed ignores that save, and refuses to write over it.
fn give_way() {
  text = Storage.get(:local, save.key)
  if not @saved.has_failed or text == @text_at_last_try { return }
  @text_at_last_try = text
  theirs = stored_save() else return @saved.set(@saved.value)
  @saved.set(theirs)
  game.leave()
}

fn stored_save() -> Save? { json.try_decode<Save>(try Storage.get(:local, save.key)) }

// Returns false, and erases nothing, if that can't be saved.
pub fn erase_week(number: Number) -> Bool {
  give_way()
  is_marked = is_stored_under(number) and shelf.erase(number)
  if not is_marked and not erase_unfiled(number) { return false }
  @pages = shelf.read()
  catch_up()
  true
}

// A mark only erases what's stored under its number. If a week's last answer couldn't be saved,
// its others are still stored as the week in progress.
fn is_stored_under(number: Number) -> Bool {
  if shelf.has_page(number) { return true }
  stored_save() is some(stored) and number <= stored.last_number
}

// Takes a week that has no page out of the save, which also makes room for its mark.
fn erase_unfiled(number: Number) -> Bool {
  var filed = shelf.read()
  if filed.has(number) or not @held.has(number) { return false }
  filed[number] = :erased
  unchanged = settle(filed)
  if @saved.has_failed {
    @saved.set(unchanged)
    return false
  }

  // The save's own count keeps the number from being used again, even if this fails.
  _ = shelf.erase(number)
  true
}

task keep_diary_in_step {
  restart on @saved.value, @pages

  catch_up()
}

// Files the finished weeks that have no page, and lets go of those that have.
fn catch_up() {
  @has_filing_failed = false
  if not @saved.has_failed and @saved.value.is_in_step(@pages) { return }
  @pages = shelf.read()
  _ = settle(copy @pages)

  // If a week were filed before its number was saved, a reload could file it under a second one.
  if @saved.has_failed { return }
  for number, finished in @saved.value.held() { shelf.file(number, finished) }
  @pages = shelf.read()
  _ = settle(copy @pages)
  @has_filing_failed = @saved.value.held().any((number, _) => not @pages.has(number))
}

// Brings the save into step with these pages, and returns it as it was.
fn settle(take filed: Pages) -> Save {
  highest = shelf.highest_number()
  earlier = change_save(it => {
    found = copy it
    it.give_number(highest)
    it.release(filed)
    found
  })

  if earlier.week().is_over() and not @played.is_over() { game.leave() }
  earlier
}

task keep_backup_in_step {
  restart on @saved.value, @saved.has_failed, @pages

  await backup.read()
  if backup.put_back() {
    give_way()
    @pages = shelf.read()
  }

  await backup.write()
}
