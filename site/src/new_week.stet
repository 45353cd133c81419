import widgets/dialog

import ./game

pub view NewWeekButton() {
  // Another tab may play on while the dialog is open. A yes is only to the answers that it counted,
  // so the question is then put again.
  action ask() {
    skip if running

    loop {
      counted = game.played
      detail = "This erases your {counted.answers.size.with_noun("answer", "answers")}."
      is_agreed = await dialog.confirm(
        "Start a new week?",
        detail,
        accept: "Erase and start",
        is_destructive: true,
      )

      if not is_agreed { return }
      if game.played == counted { break }
    }

    game.start_over()
  }

  <button class="ghost" on.click={ask()}>"Start a new week"</button>
}
