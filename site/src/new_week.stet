import widgets/dialog

import ./game
import ./saving
import ./week { Week }

pub view NewWeekButton() {
  // Another tab may play on while the dialog is open. A yes is only to the answers that it counted,
  // so the question is then put again. A finished week stays in the diary, and needs no question.
  action ask() {
    skip if running

    loop {
      counted = saving.played
      if counted.is_over() {
        if game.start_next() { return }
      } else {
        if not await agrees_to_give_up(counted) { return }
        if game.give_up(counted) { return }
      }
    }
  }

  <button class="quiet" on.click={ask()}>"Start a new week"</button>
}

pub fn agrees_to_give_up(counted: Week) -> Bool {
  claim if result { dialog.confirm returned true }

  detail = "This erases your {counted.answers.size.with_noun("answer", "answers")}."
  await dialog.confirm("Start a new week?", detail, accept: "Erase and start", is_destructive: true)
}
