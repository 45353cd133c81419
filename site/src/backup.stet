// A killed browser can take its storage back by a minute, but not its files. So the save and the
// diary's pages are copied to a file after each change. Each copy has a higher stamp than the last,
// which is stored too. A file whose stamp is ahead of storage's therefore has what a crash took.
import json { Json }

import ./save
import ./shelf

const file_key = "backup"
const stamp_key = "backup-stamp"

data Backup { stamp: Int = 0, texts: Map<Text, Text> = Map() }
Backup is Json { is_saved = true }

// The file that this tab found, less the texts that are back in storage. It's none until it's read.
var found: Backup? = none

pub var has_failed = false

fn stored_stamp() -> Int { Storage.get(:local, stamp_key)?.to_int() else 0 }

// Waits for the file, unless it's been read already.
pub fn read() {
  if @found is not none { return }
  text = match await Storage.get_file(file_key) {
    :found(file) => await Files.read_text(file)
    :missing => none
    :failed(_) => return
  }

  @found = json.try_decode<Backup>(text else "") else Backup {}
}

// Puts back what a crash took, as far as there's room. Returns whether it changed anything.
pub fn put_back() -> Bool {
  edit backup = @found else return false
  is_ahead = backup.stamp > stored_stamp()
  backup.texts.retain((key, text) => is_ahead and is_lost(key, text))

  // An erasure may be what made room for the rest, so whatever shrinks goes first.
  lost = backup.texts.map((key, text) => (text.size - size_of(key), key)).sorted()
  for (_, key) in lost {
    if Storage.set(:local, key, backup.texts.get(key)) { _ = backup.texts.swap_remove(key) }
  }

  backup.texts.size < lost.size
}

// A page that's in storage only ever gives way to an erasure's mark.
fn is_lost(key: Str, text: Str) -> Bool {
  stored = Storage.get(:local, key) else return true
  stored != text and (not key.starts_with(shelf.prefix) or text == shelf.erased_mark)
}

fn size_of(key: Str) -> Int { Storage.get(:local, key)?.size else 0 }

// Waits until the copy is on disk. A file that couldn't be read isn't replaced.
pub fn write() {
  waiting = @found else {
    @has_failed = true
    return
  }

  var texts = Map<Text, Text>()
  for key in Storage.keys(:local) {
    if not key.starts_with(save.key) and not key.starts_with(shelf.prefix) { continue }
    if Storage.get(:local, key) is some(text) { texts[key] = text }
  }

  // What's still waiting for room stays in the file, which stays ahead.
  for key, text in waiting.texts { texts[key] = text }
  is_all_back = waiting.texts.is_empty()
  if texts.is_empty() { return }
  stamp = max(stored_stamp(), waiting.stamp) + 1

  // A copy whose stamp wasn't stored would be taken for a crash. The padding leaves room for the
  // next.
  if is_all_back and not Storage.set(:local, stamp_key, stamp.zero_pad(10)) {
    @has_failed = true
    return
  }

  file = Files.from_bytes(file_key, "application/json", json.encode(Backup { stamp, texts }))
  @has_failed = not await Storage.set_file(file_key, file) or not is_all_back
}
