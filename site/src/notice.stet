import ./saving

// Something that has gone wrong with what's saved.
pub view Notice(children: view()) { <p class="notice" role="status">children()</p> }

// Play has room for only the brief one.
pub view StorageNotice(is_brief: Bool = false) {
  if saving.is_storage_failing {
    <Notice>"This browser's storage is full, or turned off. {advice(is_brief)}"</Notice>
  }
}

fn advice(is_brief: Bool) -> Str {
  if is_brief { return "New answers may not be kept." }
  "You can play on, but new answers may not be kept. Erasing old weeks from your diary makes room."
}
