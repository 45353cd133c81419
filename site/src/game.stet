// The phases of a glimpse, and the moves from one to the next. saving.stet has the week itself.
import ./answer { Answer }
import ./chance
import ./hue { Hue }
import ./portrait { Portrait }
import ./saving
import ./scene { Question, Scene }
import ./week { Evening, Week }

const time_to_look_up = 800ms
const time_lit = 1500ms
const time_dark = 900ms

pub type Phase =
  | welcome
  | ready(was_interrupted: Bool)
  | looking_up
  | lit(Scene)
  | dark
  | asking(Question, pick: Hue?)
  | revealed(Answer)
  | nightfall

pub var phase = Phase.welcome

// The wheel is turned for each question, so that a color can't be remembered as a place on it.
pub var wheel_turn: Hue = 0

// While an answer is on show, it's still that answer's evening.
pub live evening: Evening = match @phase {
  :revealed(_) => saving.played.latest_evening()
  else => saving.played.tonight() else :sunday
}

// The final picture, which is there once the last answer has been seen.
pub live ending: Portrait? = if saving.played.is_over() and @phase is not :revealed(_) {
  portrait.of(saving.played.answers)
} else {
  none
}

pub fn begin() { @phase = :ready(was_interrupted: false) }

// The window to ask about is only chosen once the lights are out, so nothing can give it away.
pub action glimpse() {
  skip if running

  // The die is thrown for the scene that was dealt, only once, and its question is the one put.
  claim chance.deal.calls.size <= 1 and chance.ask_about.calls.size <= 1
  claim before chance.ask_about(shown) { last chance.deal returned shown }
  claim after chance.ask_about(_) returned question { @phase == :asking(question, pick: none) }

  // The scene is dealt without the window of what's then the week's latest answer.
  claim before chance.deal(_, kept_dark) { kept_dark == saving.played.latest_room() }

  tonight = saving.played.tonight() else return
  @phase = :looking_up
  await sleep(time_to_look_up)

  // The last answer's window stays dark. If it were lit but spared, the die wouldn't be fair.
  dealt = chance.deal(tonight.crowd, kept_dark: saving.played.latest_room())
  @phase = :lit(dealt)
  await sleep(time_lit)

  @phase = :dark
  await sleep(time_dark)

  @wheel_turn = Random.below(360)
  @phase = :asking(chance.ask_about(dealt), pick: none)
}

pub fn choose(shade: Hue) {
  // Trying a color never changes which window is asked about.
  claim match old @phase {
    :asking(question, _) => @phase == :asking(question, pick: shade)
    else => @phase == old @phase
  }

  if @phase is :asking(question, _) { @phase = :asking(question, pick: shade) }
}

pub fn confirm() {
  :asking(question, some(picked)) = @phase else return
  given = Answer { question, picked }
  if saving.record(given) { @phase = :revealed(given) } else { leave() }
}

pub fn move_on() {
  if saving.played.is_between_evenings() { @phase = :nightfall } else { glimpse() }
}

// Returns false, and drops nothing, if what's saved is no longer the week that was agreed to.
pub fn give_up(agreed: Week) -> Bool {
  if not saving.give_up(agreed) { return false }
  glimpse.stop()
  begin()
  true
}

// Returns false, and changes nothing, if another tab has already begun the next week.
pub fn start_next() -> Bool {
  has_started = saving.start_next()
  if has_started { begin() }
  has_started
}

// Goes back to the first screen. Once another tab has played on, this one's scene is out of date.
pub fn leave() {
  glimpse.stop()
  @phase = :welcome
}

// A scene that nobody could see would be counted as a guess, so it's thrown away.
task cancel_unseen_glimpse {
  loop {
    await Window.wait_for(["visibilitychange"])
    if glimpse.running and not Window.is_visible() {
      glimpse.stop()
      @phase = :ready(was_interrupted: true)
    }
  }
}
