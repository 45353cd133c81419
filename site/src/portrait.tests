import ./helpers { Player, answer_to }
import ./hue { Hue }

fn portrait_of(answers: [Answer]) -> Portrait { of(answers) else panic("too few answers") }

test "each room keeps the pick, the neighbor's color or nothing" {
  picks: List<Hue> = List.filled_by(42, i => [3, 357, 176, 2, 90, 1][i % 6])
  rooms = portrait_of(picks.map(picked => answer_to([0, 180], picked))).rooms
  expect rooms[..6].map(room => room.fate()) == [:blur, :blur, :swap, :blur, :guess, :blur]
  expect rooms[..6].map(room => room.pane())
    == [:sharp(3, 3), :sharp(357, 3), :swapped(0, 180), :sharp(2, 2), :blank, :sharp(1, 1)]
  expect not rooms.any(room => room.is_doubtful())
}

fn drawn_with(blur: Int, swap: Int, guess: Int) -> (Cause, Bool) {
  room = Keepsake {
    answer: answer_to([0, 180], picked: 170),
    chances: ByCause { blur, swap, guess },
  }

  (room.fate(), room.is_doubtful())
}

test "a tie goes to sharp and then to swapped, and a room is doubtful under 60%" {
  expect drawn_with(45, 10, 45) == (:blur, true)
  expect drawn_with(45, 45, 10) == (:blur, true)
  expect drawn_with(10, 45, 45) == (:swap, true)
  expect drawn_with(20, 21, 59) == (:guess, true)
  expect drawn_with(20, 20, 60) == (:guess, false)
}

// One pick of this week is 72° from the truth, and 139° from the nearest other window.
test "a pick that's nothing like another window isn't drawn as swapped" {
  portrait = portrait_of(Player { blur: 30.0 }.play(42, seed: 9).answers)
  far = portrait.rooms.filter(
    room => hue.distance(room.answer.nearest_neighbor().hue, room.answer.picked) == 139
  )
  expect far.any(room => room.answer.miss() == 72) and far.all(room => room.fate() != :swap)
}

type Tenths = Int where 0 <= it <= 5
type Degrees = Int where 5 <= it <= 50

test "each room has its own answer's chances, and is drawn as the largest" (
  swaps: Tenths,
  guesses: Tenths,
  blur: Degrees,
  seed: u16,
) {
  player = Player { swaps: F64(swaps) / 10.0, guesses: F64(guesses) / 10.0, blur: F64(blur) }
  answers = player.play(42, seed).answers
  portrait = portrait_of(answers)
  expect portrait.rooms.map(room => room.answer) == answers
  for i, room in portrait.rooms {
    for cause in Cause.all {
      exact = 100.0 * portrait.breakdown.fit.chances[i].of(cause)
      expect (F64(room.chances.of(cause)) - exact).abs() < 1.0
      expect room.chances.of(cause) <= room.chances.of(room.fate())
    }
  }
}
