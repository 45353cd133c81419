import ./helpers { Player, answer_to }
import ./hue { Hue }

fn breakdown_of(answers: [Answer]) -> Breakdown { of(answers) else panic("too few answers") }

test "there's no breakdown of 23 answers, and there is one of 24" {
  answers = Player { blur: 10.0 }.play(24, seed: 1).answers
  expect of([]) is none and of(answers[..23]) is none and of(answers) is not none
}

// The expected figures come from a separate calculation of the same model, which gave shares of
// 48.54, 13.00 and 38.46, and a blur of 11.4.
test "a worked example" {
  near_target: List<Int> = [0, 5, 350, 12, 355, 20, 340, 3, 358, 8, 15, 345, 2, 30]
  picks = near_target + [118, 130, 235, 244, 110] + [60, 180, 300, 75, 170]
  found = breakdown_of(picks.map(picked => answer_to([0, 120, 240], picked)))
  expect found.percent == ByCause { blur: 49, swap: 13, guess: 38 }
  expect found.blur_degrees() == 11
  expect found.range(:blur) == Range { low: 30, high: 65 }
  expect found.range(:swap) == Range { low: 0, high: 30 }
  expect found.range(:guess) == Range { low: 20, high: 60 }
}

test "a player who always does the same thing gets all of one share" {
  for (picked, cause) in [(0, Cause.blur), (180, Cause.swap), (90, Cause.guess)] {
    found = breakdown_of(List.filled(42, answer_to([0, 180], picked)))
    expect found.percent.of(cause) == 100
    for other in Cause.all {
      (low, high) = if other == cause { (95, 100) } else { (0, 5) }
      expect found.range(other) == Range { low, high }
    }
  }
}

test "simulated players get back their own habits" {
  (swaps, guesses, blur) = each((20, 20, 14), (30, 5, 12), (0, 40, 18), (0, 0, 15))
  player = Player { swaps: F64(swaps) / 100.0, guesses: F64(guesses) / 100.0, blur: F64(blur) }
  weeks = List.filled_by(40, seed => breakdown_of(player.play(42, seed).answers))
  for (cause, truth) in [
    (Cause.blur, 100 - swaps - guesses),
    (Cause.swap, swaps),
    (Cause.guess, guesses),
  ] {
    expect (weeks.sum(week => week.percent.of(cause)) / 40 - truth).abs() <= 8
    expect weeks.sum(week => (week.percent.of(cause) - truth).abs()) <= 40 * 10
    expect weeks.count(week => week.range(cause).low <= truth <= week.range(cause).high) >= 34
  }

  expect (weeks.sum(week => week.blur_degrees()) / 40 - blur).abs() <= 2
}

test "whatever is picked, each answer's chances add up to one" (picks: [Hue; 42], seed: u8) {
  var answers = Player {}.play(42, seed).answers
  for i, picked in picks { answers[i].picked = picked }
  for chance in breakdown_of(answers).fit.chances {
    expect (chance.blur + chance.swap + chance.guess).is_near(1.0, 0.000001)
  }
}

test "24 answers are enough to get a player's shares to about ten points" {
  player = Player { swaps: 0.2, guesses: 0.2, blur: 14.0 }
  found = List.filled_by(40, seed => breakdown_of(player.play(24, seed).answers))
  for (cause, truth) in [(Cause.blur, 60), (Cause.swap, 20), (Cause.guess, 20)] {
    expect found.sum(each_week => (each_week.percent.of(cause) - truth).abs()) <= 40 * 10
  }
}

fn hundred_weeks(player: Player, answers: Int) -> List<Breakdown> {
  List.filled_by(100, seed => breakdown_of(player.play(answers, seed).answers))
}

fn expect_likely_ranges(weeks: [Breakdown], truth: ByCause<Int>) {
  for cause in Cause.all {
    ranges = weeks.map(week => week.range(cause))
    expect ranges.count(range => range.low <= truth.of(cause) <= range.high) >= 80
  }
}

test "someone who only guesses gets about 80% guessing, and ranges that hold the truth" {
  weeks = hundred_weeks(Player { guesses: 1.0 }, answers: each(24, 42))
  expect_likely_ranges(weeks, ByCause { blur: 0, swap: 0, guess: 100 })
  expect 100 * 75 <= weeks.sum(week => week.percent.guess) <= 100 * 85
}

test "someone whose only fault is a wide blur is told so, with ranges that hold the truth" {
  blur = each(40, 50)
  weeks = hundred_weeks(Player { blur: F64(blur) }, answers: each(24, 42))
  expect_likely_ranges(weeks, ByCause { blur: 100, swap: 0, guess: 0 })
  expect weeks.sum(week => week.percent.blur) >= 100 * 85
  expect weeks.sum(week => week.blur_degrees()) >= 100 * (blur - 10)
  expect weeks.all(week => week.blur_degrees() <= 50)
}

test "someone who slips only now and then gets ranges that hold the truth" {
  (swaps, guesses) = each((2, 0), (0, 2), (5, 0), (0, 5))
  player = Player { swaps: F64(swaps) / 100.0, guesses: F64(guesses) / 100.0, blur: 15.0 }
  truth = ByCause { blur: 100 - swaps - guesses, swap: swaps, guess: guesses }
  expect_likely_ranges(hundred_weeks(player, answers: 42), truth)
}
