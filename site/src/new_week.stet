import widgets/dialog

import ./game

pub view NewWeekButton() {
  action ask() {
    skip if running

    detail = "This erases your {game.played.answers.size.with_noun("answer", "answers")}."
    if await dialog.confirm(
      "Start a new week?",
      detail,
      accept: "Erase and start",
      is_destructive: true,
    ) {
      game.start_over()
    }
  }

  <button class="ghost" on.click={ask()}>"Start a new week"</button>
}
