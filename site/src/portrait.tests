import ./helpers { Player, answer_to }
import ./hue { Hue }

fn portrait_of(answers: [Answer]) -> Portrait { of(answers) else panic("too few answers") }

test "each room keeps the pick, the neighbor's color or nothing" {
  picks: List<Hue> = List.filled_by(42, i => [3, 357, 176, 2, 90, 1][i % 6])
  rooms = portrait_of(picks.map(picked => answer_to([0, 180], picked))).rooms
  expect rooms[..6].map(room => room.fate) == [:blur, :blur, :swap, :blur, :guess, :blur]
  expect rooms[..6].map(room => room.pane())
    == [:lit(3), :lit(357), :swapped(0, 180), :lit(2), :blank, :lit(1)]
  expect not rooms.any(room => room.is_close_call())
}

test "the rooms follow the shares, and the first choice of sharp ones is the likeliest" (
  seed: u16,
) {
  answers = Player { swaps: 0.2, guesses: 0.2, blur: 15.0 }.play(42, seed).answers
  portrait = portrait_of(answers)
  expect portrait.rooms.map(room => room.answer) == answers
  for cause in Cause.all {
    expect (portrait.count(cause) * 100 - 42 * portrait.breakdown.percent.of(cause)).abs() < 100
  }

  (fates, chances) = (choose_fates(portrait.breakdown), portrait.breakdown.fit.chances)
  for i, sharp in fates {
    for j, other in fates {
      if sharp == :blur and other != :blur { expect chances[i].blur >= chances[j].blur }
    }
  }
}

test "of the rooms that aren't sharp, the first choice of swapped ones is the likeliest" (
  seed: u16,
) {
  portrait = portrait_of(Player { swaps: 0.3, guesses: 0.3, blur: 15.0 }.play(42, seed).answers)
  (fates, chances) = (choose_fates(portrait.breakdown), portrait.breakdown.fit.chances)
  for i, swapped in fates {
    for j, blank in fates {
      if swapped == :swap and blank == :guess { expect chances[i].swap >= chances[j].swap }
    }
  }
}

test "a room is a close call if another cause is likelier than its own" {
  chances = ByCause { blur: 10, swap: 40, guess: 50 }
  answer = answer_to([0, 180], picked: 170)
  expect Keepsake { answer, fate: :swap, chances }.is_close_call()
  expect not Keepsake { answer, fate: :guess, chances }.is_close_call()
}

// One pick of this week is 72° from the truth, and 139° from the nearest other window.
test "a pick that's nothing like another window isn't drawn as swapped" {
  portrait = portrait_of(Player { blur: 30.0 }.play(42, seed: 9).answers)
  expect portrait.count(:swap) == 1
  for room in portrait.rooms {
    if room.fate == :swap { expect room.chances.swap > 0 }
  }
}

type Tenths = Int where 0 <= it <= 5
type Degrees = Int where 5 <= it <= 40

test "no two rooms are each drawn as what suits the other better" (
  swaps: Tenths,
  guesses: Tenths,
  blur: Degrees,
  seed: u16,
) {
  player = Player { swaps: F64(swaps) / 10.0, guesses: F64(guesses) / 10.0, blur: F64(blur) }
  rooms = portrait_of(player.play(42, seed).answers).rooms
  for a in rooms {
    for b in rooms {
      expect a.chances.of(a.fate) >= a.chances.of(b.fate)
        or b.chances.of(b.fate) >= b.chances.of(a.fate)
    }
  }
}
