// A killed browser can take its storage back by a minute, but not its files. So the save and the
// diary's pages are copied to a file after each change. Each copy has a higher stamp than the last,
// which is stored too. A file whose stamp is ahead of storage's therefore has what a crash took.
import json { Json }

import ./save
import ./shelf

const file_key = "backup"
const stamp_key = "backup-stamp"

data Backup { stamp: Int = 0, texts: Map<Text, Text> = Map() }
Backup is Json { is_saved = true }

// The stamp of the file that this tab found, which is none until that's been read.
var found_stamp: Int? = none

// The file's texts that may still have to be put back. After a try, they're those that had no room.
var waiting = Map<Text, Text>()

// The file couldn't be read or written, or some of it is still waiting.
pub var has_failed = false

fn stored_stamp() -> Int { Storage.get(:local, stamp_key)?.to_int() else 0 }

// Waits for the file, unless it's been read already.
pub fn read() {
  if @found_stamp is not none { return }
  text = match await Storage.get_file(file_key) {
    :found(file) => await Files.read_text(file)
    :missing => none
    :failed(_) => return
  }

  found = json.try_decode<Backup>(text else "") else Backup {}
  (@found_stamp, @waiting) = (found.stamp, found.texts)
}

// Puts back what a crash took, as far as there's room. Returns whether it changed anything.
pub fn put_back() -> Bool {
  file_stamp = @found_stamp else return false
  is_ahead = file_stamp > stored_stamp()
  @waiting.retain((key, text) => is_ahead and is_lost(key, text))

  // An erasure may be what made room for the rest, so whatever shrinks goes first.
  lost = @waiting.map((key, text) => (text.size - size_of(key), key)).sorted()
  for (_, key) in lost {
    if Storage.set(:local, key, @waiting.get(key)) { _ = @waiting.swap_remove(key) }
  }

  @waiting.size < lost.size
}

// A page that's in storage only ever gives way to an erasure's mark.
fn is_lost(key: Str, text: Str) -> Bool {
  stored = Storage.get(:local, key) else return true
  stored != text and (not key.starts_with(shelf.prefix) or text == shelf.erased_mark)
}

fn size_of(key: Str) -> Int { Storage.get(:local, key)?.size else 0 }

// The save's key counts as a prefix, to take in what its slot sets aside, such as a damaged save
// under "week.unread". Other keys may be another page's.
fn is_backed_up(key: Str) -> Bool { key.starts_with(save.key) or key.starts_with(shelf.prefix) }

// Waits until the copy is on disk. A file that couldn't be read isn't replaced.
pub fn write() {
  file_stamp = @found_stamp else {
    @has_failed = true
    return
  }

  var texts = Map<Text, Text>()
  for key in Storage.keys(:local) {
    if not is_backed_up(key) { continue }
    if Storage.get(:local, key) is some(text) { texts[key] = text }
  }

  // What's still waiting for room stays in the file, which stays ahead.
  for key, text in @waiting { texts[key] = text }
  is_all_back = @waiting.is_empty()
  if texts.is_empty() { return }
  stamp = max(stored_stamp(), file_stamp) + 1

  // A copy whose stamp wasn't stored would be taken for a crash. The padding leaves room for the
  // next.
  if is_all_back and not Storage.set(:local, stamp_key, stamp.zero_pad(10)) {
    @has_failed = true
    return
  }

  file = Files.from_bytes(file_key, "application/json", json.encode(Backup { stamp, texts }))
  @has_failed = not await Storage.set_file(file_key, file) or not is_all_back
}
