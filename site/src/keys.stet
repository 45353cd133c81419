// Which keys the page has to leave alone.

// An arrow with Alt, Ctrl or Meta is the browser's, as Alt+Left is for going Back.
pub fn is_browser_shortcut(event: KeyEvent) -> Bool {
  event.key is "ArrowLeft" | "ArrowRight" | "ArrowUp" | "ArrowDown"
    and (event.alt or event.ctrl or event.meta)
}
