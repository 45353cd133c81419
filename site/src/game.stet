// The state of the game, and the moves that change it.
import ./chance
import ./scene { Question, Scene }
import ./week { Week }

const time_to_look_up = 800ms
const time_lit = 1500ms
const time_dark = 900ms

pub type Phase =
  | welcome
  | ready(was_interrupted: Bool)
  | looking_up
  | lit(Scene)
  | dark
  | asking(Question)

pub var phase = Phase.welcome
pub var played = Week()

pub fn begin() { @phase = :ready(was_interrupted: false) }

// The window to ask about is only chosen once the lights are out, so nothing can give it away.
pub action glimpse() {
  skip if running

  evening = @played.tonight() else return
  @phase = :looking_up
  await sleep(time_to_look_up)

  dealt = chance.deal(evening.crowd)
  @phase = :lit(dealt)
  await sleep(time_lit)

  @phase = :dark
  await sleep(time_dark)

  @phase = :asking(chance.ask_about(dealt))
}

// A scene that nobody could see would be counted as a guess, so it's thrown away.
task cancel_unseen_glimpse {
  loop {
    await Window.wait_for(["visibilitychange"])
    if glimpse.running and not Window.is_visible() {
      glimpse.stop()
      @phase = :ready(was_interrupted: true)
    }
  }
}
