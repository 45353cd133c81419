// The three shares that the page reports, once there are enough answers to support them.
import ./answer { Answer }
import ./causes { ByCause, Cause }
import ./mixture { Fit, Range }

const min_margin = 5

pub type Breakdown { pub readonly percent: ByCause<Int>, pub readonly fit: Fit }
  claim @percent.blur + @percent.swap + @percent.guess == 100
  claim every cause: Cause { 0 <= @percent.of(cause) <= 100 }
  claim @fit.chances.size >= 24

pub fn of(answers: [Answer]) -> Breakdown? {
  claim (result is none) == (answers.size < 24)
  claim if result is some(found) { found.fit.chances.size == answers.size }

  if answers.size < mixture.min_answers { return none }
  fit = mixture.fit(answers)
  expected_counts = ByCause {
    blur: fit.chances.sum(chance => chance.blur),
    swap: fit.chances.sum(chance => chance.swap),
    guess: fit.chances.sum(chance => chance.guess),
  }

  Breakdown { percent: as_percentages(expected_counts), fit }
}

// The weights have to add up to about 1 or more.
pub fn as_percentages(weights: ByCause<F64>) -> ByCause<Int> {
  claim causes.total(result) == 100
  claim every cause: Cause { 0 <= result.of(cause) <= 100 }

  exact = ByCause {
    blur: millionths(weights.blur),
    swap: millionths(weights.swap),
    guess: millionths(weights.guess),
  }

  causes.apportion(100, exact)
}

fn millionths(weight: F64) -> Int {
  (weight * 1_000_000.0).round().to_int(low: 0) else panic("a weight can't be negative or NaN")
}

// The fit favors pure mixes, and by itself would tell someone who rarely slips "100–100%". A week
// can't rule out a habit of one answer in twenty, so a range reaches at least that far each way.
pub fn Breakdown.range(self, cause: Cause) -> Range {
  claim result.low <= @percent.of(cause) <= result.high
  claim result.low <= max(@percent.of(cause) - 5, 0)
  claim result.high >= min(@percent.of(cause) + 5, 100)

  (range, percent) = (@fit.ranges.of(cause), @percent.of(cause))
  Range {
    low: min(range.low, max(percent - min_margin, 0)),
    high: max(range.high, min(percent + min_margin, 100)),
  }
}

pub fn Breakdown.blur_degrees(self) -> Int { @fit.blur_degrees.round().to_int_clamped(0, 180) }
