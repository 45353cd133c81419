import ./breakdown
import ./helpers { Player }

// A second version of the estimate, written from the model's formula. It shares no code or constant
// with the first, works in logarithms, and numbers the causes 0, 1 and 2.
data PlainFit { chances: List<[F64; 3]>, weight_by_step: [[F64; 21]; 3], blur_degrees: F64 }

// The chance of a pick, for each degree of the wheel, if the player has `shade` in mind.
fn chance_near(shade: Int, picked: Int, blur: F64) -> F64 {
  gap = F64(min((picked - shade).floor_mod(360), (shade - picked).floor_mod(360)))
  (-gap * gap / (2.0 * blur * blur)).exp() / (blur * (2.0 * 3.141592653589793).sqrt())
}

fn chance_by_cause(given: Answer, blur: F64) -> [F64; 3] {
  (lights, target) = (given.question.scene.lights, given.question.target())
  others = lights.filter(light => light.room != target.room)
  [
    chance_near(target.hue, given.picked, blur),
    others.sum(light => chance_near(light.hue, given.picked, blur)) / F64(others.size),
    1.0 / 360.0,
  ]
}

// Each answer's chance is multiplied by `scale`, which changes no proportion, but keeps the weights
// of many answers in range.
fn plain_fit(answers: [Answer], scale: F64) -> PlainFit {
  var sums = PlainFit {
    chances: List.filled(answers.size, [0.0; 3]),
    weight_by_step: [[0.0; 21]; 3],
    blur_degrees: 0.0,
  }

  var total = 0.0
  for blur in [4.0, 6.0, 8.0, 10.0, 13.0, 16.0, 20.0, 25.0, 31.0, 40.0, 50.0] {
    by_cause = answers.map(given => chance_by_cause(given, blur))
    for guesses in 0..=20 {
      for swaps in 0..=20 - guesses {
        mix = [20 - guesses - swaps, swaps, guesses]
        joint =
          by_cause.map(chance => [0, 1, 2].map(cause => F64(mix[cause]) / 20.0 * chance[cause]))
        prior = if mix.count(twentieths => twentieths > 0) == 1 { 15.0 } else { 1.0 }
        weight = prior * joint.sum(parts => (parts.sum() * scale).ln()).exp()
        if weight == 0.0 { continue }

        total += weight
        sums.blur_degrees += weight * blur
        for cause in 0..3 {
          sums.weight_by_step[cause][mix[cause]] += weight
          for i, parts in joint {
            sums.chances[i][cause] += weight * (parts[cause] / parts.sum())
          }
        }
      }
    }
  }

  sums.blur_degrees /= total
  for cause in 0..3 {
    for edit chance in sums.chances { chance[cause] /= total }
    for edit weight in sums.weight_by_step[cause] { weight /= total }
  }

  sums
}

type Tenths = Int where 0 <= it <= 10
type Degrees = Int where 0 <= it <= 60
type Evenings = Int where 4 <= it <= 7

test "the estimate agrees with a plain one, on weeks with every size of crowd" (
  guesses: Tenths,
  swaps: Tenths,
  blur: Degrees,
  evenings: Evenings,
  seed: u16,
) {
  set_time_limit(120s)
  player = Player { guesses: F64(guesses) / 10.0, swaps: F64(swaps) / 10.0, blur: F64(blur) }
  expect_agreement(player.play(evenings * 6, seed).answers, scale: 1.0)
}

test "the estimate agrees with a plain one on ten weeks, however good or bad they are" {
  set_time_limit(120s)
  exact = Player {}
  (early, late, scale) = each(
    (exact, exact, 10.0),
    (exact, Player { guesses: 1.0 }, 100.0),
    (Player { guesses: 1.0 }, Player { guesses: 1.0 }, 360.0),
    (Player { swaps: 0.2, guesses: 0.2, blur: 15.0 }, Player { blur: 40.0 }, 200.0),
  )

  weeks = List.filled_by(10, seed => (if seed < 5 { early } else { late }).play(42, seed))
  expect_agreement(weeks.flat_map(played => played.answers), scale)
}

fn expect_agreement(answers: [Answer], scale: F64) {
  found = breakdown.of(answers) else panic("there are enough answers")
  plain = plain_fit(answers, scale)

  expect found.fit.blur_degrees.is_near(plain.blur_degrees, 0.000001)
  for index, cause in Cause.all {
    for i, chance in plain.chances {
      expect found.fit.chances[i].of(cause).is_near(chance[index], 0.000001)
    }

    share = 100.0 * plain.chances.sum(chance => chance[index]) / F64(answers.size)
    expect (F64(found.percent.of(cause)) - share).abs() < 1.0

    // A range is the narrowest that leaves out no more than a twentieth at each end.
    (range, weights) = (found.fit.ranges.of(cause), plain.weight_by_step[index])
    expect weights[..range.low / 5].sum() < 0.05 <= weights[..range.low / 5 + 1].sum()
    expect weights[..range.high / 5].sum() < 0.95 <= weights[..range.high / 5 + 1].sum()
  }
}
