import ./saving

// Something that has gone wrong with what's saved.
pub view Notice(children: view()) { <p class="notice" role="status">children()</p> }

pub view StorageNotice() {
  if saving.is_storage_failing {
    <Notice>
      "This browser's storage is full, or turned off. You can play on, but new answers may not "
      "be kept. Erasing old weeks from your diary makes room."
    </Notice>
  }
}
