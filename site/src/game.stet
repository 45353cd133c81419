// The state of the game, and the moves that change it.
import json
import storage

import ./answer { Answer }
import ./backup
import ./chance
import ./diary { Diary, Number, Pages }
import ./hue { Hue }
import ./portrait { Portrait }
import ./save { Save }
import ./scene { Question, Scene }
import ./shelf
import ./week { Evening, Week }

const time_to_look_up = 800ms
const time_lit = 1500ms
const time_dark = 900ms

pub type Phase =
  | welcome
  | ready(was_interrupted: Bool)
  | looking_up
  | lit(Scene)
  | dark
  | asking(Question, pick: Hue?)
  | revealed(Answer)
  | nightfall

pub var phase = Phase.welcome

// Each screen says when a save has failed. The slot's own notice would lie over the building.
live saved = storage.slot(save.key, Save(), shows_notice: false, on.outside_change: leave())
pub live played: Week = @saved.value.week()
pub live week_number: Number? = @saved.value.number()
pub live is_save_unreadable: Bool = @saved.is_unreadable

// What was stored when this tab last tried to save, which is what any unsaved changes are built on.
var text_at_last_try: Text? = none
live other_saves = storage.watch(save.key, on.outside_change: give_way())

var pages = shelf.read()
live other_tabs = storage.watch(shelf.prefix, on.outside_change: @pages = shelf.read())
live held = @saved.value.held()
pub live finished_weeks: Diary = diary.of(@pages, @held)

var has_filing_failed = false
pub live is_storage_full: Bool = @saved.has_failed or @has_filing_failed or backup.has_failed

// The wheel is turned for each question, so that a color can't be remembered as a place on it.
pub var wheel_turn: Hue = 0

// While an answer is on show, it's still that answer's evening.
pub live evening: Evening = match @phase {
  :revealed(_) => @played.latest_evening()
  else => @played.tonight() else :sunday
}

// The final picture, which is there once the last answer has been seen.
pub live ending: Portrait? = if @played.is_over() and @phase is not :revealed(_) {
  portrait.of(@played.answers)
} else {
  none
}

pub fn begin() { @phase = :ready(was_interrupted: false) }

// The window to ask about is only chosen once the lights are out, so nothing can give it away.
pub action glimpse() {
  skip if running

  // The die is thrown for the scene that was dealt, only once, and its question is the one put.
  claim chance.deal.calls.size <= 1 and chance.ask_about.calls.size <= 1
  claim before chance.ask_about(shown) { last chance.deal returned shown }
  claim after chance.ask_about(_) returned question { @phase == :asking(question, pick: none) }

  // The scene is dealt without the window of what's then the week's latest answer.
  claim before chance.deal(_, kept_dark) { kept_dark == @played.latest_room() }

  tonight = @played.tonight() else return
  @phase = :looking_up
  await sleep(time_to_look_up)

  // The last answer's window stays dark. If it were lit but spared, the die wouldn't be fair.
  dealt = chance.deal(tonight.crowd, kept_dark: @played.latest_room())
  @phase = :lit(dealt)
  await sleep(time_lit)

  @phase = :dark
  await sleep(time_dark)

  @wheel_turn = Random.below(360)
  @phase = :asking(chance.ask_about(dealt), pick: none)
}

pub fn choose(shade: Hue) {
  // Trying a color never changes which window is asked about.
  claim match old @phase {
    :asking(question, _) => @phase == :asking(question, pick: shade)
    else => @phase == old @phase
  }

  if @phase is :asking(question, _) { @phase = :asking(question, pick: shade) }
}

pub fn confirm() {
  :asking(question, some(picked)) = @phase else return
  given = Answer { question, picked }
  if save_answer(given) { @phase = :revealed(given) } else { leave() }
}

fn save_answer(given: Answer) -> Bool {
  // What's saved is the question that's being put, with the color that was picked.
  proved require @phase == :asking(given.question, pick: given.picked)

  highest = shelf.highest_number()
  change_save(it => it.record(given, highest))
}

// Changes the newest save. If there's no room, this tab keeps the change, and saves it with the
// next.
fn change_save<R: Owned>(make_change: pure fn(edit Save) -> R) -> R {
  give_way()
  outcome = @saved.change(make_change)
  @text_at_last_try = Storage.get(:local, save.key)
  outcome
}

// Drops what this tab couldn't save, if another has saved since. Until it's set, a slot that has
// failed ignores that save, and refuses to write over it.
fn give_way() {
  text = Storage.get(:local, save.key)
  if not @saved.has_failed or text == @text_at_last_try { return }
  @text_at_last_try = text
  theirs = stored_save() else return @saved.set(@saved.value)
  @saved.set(theirs)
  leave()
}

fn stored_save() -> Save? { json.try_decode<Save>(try Storage.get(:local, save.key)) }

pub fn move_on() {
  if @played.is_between_evenings() { @phase = :nightfall } else { glimpse() }
}

// Returns false, and erases nothing, if what's saved is no longer the week that was agreed to.
pub fn start_over(agreed: Week) -> Bool {
  if not change_save(it => it.abandon(agreed)) { return false }
  glimpse.stop()
  begin()
  true
}

// Returns false, and changes nothing, if another tab has already begun the next week.
pub fn start_next() -> Bool {
  (highest, filed) = (shelf.highest_number(), shelf.read())
  has_started = change_save(it => {
    is_fresh = it.start_next(highest)
    it.release(filed)
    is_fresh
  })

  if has_started { begin() }
  has_started
}

// Returns false, and erases nothing, if that can't be saved.
pub fn erase_week(number: Number) -> Bool {
  give_way()
  is_marked = is_stored_under(number) and shelf.erase(number)
  if not is_marked and not erase_unfiled(number) { return false }
  @pages = shelf.read()
  catch_up()
  true
}

// A mark only erases what's stored under its number. If a week's last answer couldn't be saved,
// its others are still stored as the week in progress.
fn is_stored_under(number: Number) -> Bool {
  if shelf.has_page(number) { return true }
  stored_save() is some(stored) and number <= stored.last_number
}

// Takes a week that has no page out of the save, which also makes room for its mark.
fn erase_unfiled(number: Number) -> Bool {
  var filed = shelf.read()
  if filed.has(number) or not @held.has(number) { return false }
  filed[number] = :erased
  unchanged = settle(filed)
  if @saved.has_failed {
    @saved.set(unchanged)
    return false
  }

  // The save's own count keeps the number from being used again, even if this fails.
  _ = shelf.erase(number)
  true
}

task keep_diary_in_step {
  restart on @saved.value, @pages

  catch_up()
}

// Files the finished weeks that have no page, and lets go of those that have.
fn catch_up() {
  @has_filing_failed = false
  if not @saved.has_failed and @saved.value.is_in_step(@pages) { return }
  @pages = shelf.read()
  _ = settle(copy @pages)

  // If a week were filed before its number was saved, a reload could file it under a second one.
  if @saved.has_failed { return }
  for number, finished in @saved.value.held() { shelf.file(number, finished) }
  @pages = shelf.read()
  _ = settle(copy @pages)
  @has_filing_failed = @saved.value.held().any((number, _) => not @pages.has(number))
}

// Brings the save into step with these pages, and returns it as it was.
fn settle(take filed: Pages) -> Save {
  highest = shelf.highest_number()
  earlier = change_save(it => {
    found = copy it
    it.give_number(highest)
    it.release(filed)
    found
  })

  if earlier.week().is_over() and not @played.is_over() { leave() }
  earlier
}

task keep_backup_in_step {
  restart on @saved.value, @saved.has_failed, @pages

  await backup.read()
  if backup.put_back() {
    give_way()
    @pages = shelf.read()
  }

  await backup.write()
}

// Goes back to the first screen. Once another tab has played on, this one's scene is out of date.
pub fn leave() {
  glimpse.stop()
  @phase = :welcome
}

// A scene that nobody could see would be counted as a guess, so it's thrown away.
task cancel_unseen_glimpse {
  loop {
    await Window.wait_for(["visibilitychange"])
    if glimpse.running and not Window.is_visible() {
      glimpse.stop()
      @phase = :ready(was_interrupted: true)
    }
  }
}
