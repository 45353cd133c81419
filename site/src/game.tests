import test_tabs { BrowserTab, css, wait }

import ./helpers { Player }
import ./play_helpers { pick_hue, watch }
import ./screen_helpers { answer_count }
import ./storage_helpers { open_with, saved_week }

with test_tabs

test "a saved week goes on with its own evening and crowd" {
  tab = open_with(Player {}.play(14, seed: 1))
  tab.click("Carry on with Wednesday")
  expect tab.texts(css("[aria-current=step]")) == ["Wed"]
  expect tab.count(css("[aria-current=step] .done")) == 2 and answer_count(tab) == 14
  expect tab.has_text(css(".prompt"), "4 residents are home.")
  tab.click("Look up")
  expect tab.is_visible("Hold on to all 4 colors.")
  expect watch(tab).size == 4
}

// Holds a key for longer than a glimpse. If that reaches a question, a color is tried meanwhile.
fn hold(tab: BrowserTab, key: Str) {
  tab.key_down(key)
  for _ in 0..5 {
    wait(1s)
    if tab.count(css(".picker")) == 1 { pick_hue(tab, 0) }
    tab.key_repeat(key)
  }

  tab.key_up(key)
}

test "however long Enter or Space is held, it takes the game just one step on" {
  set_time_limit(120s)
  key = each("enter", "space")
  steps = [
    ("Carry on with Tuesday", 10),
    ("Look up", 10),
    ("That's it", 10),
    ("Next", 11),
    ("That's it", 11),
    ("Next", 12),
    ("On to Wednesday", 12),
    ("Look up", 12),
  ]

  tab = open_with(Player {}.play(10, seed: 1))
  for i, (button, answers) in steps {
    if i > 0 { hold(tab, key) }
    wait(4s)
    if tab.count(css(".picker")) == 1 { pick_hue(tab, 0) }
    expect tab.is_visible(button) and saved_week(tab).answers.size == answers
  }
}
