// Estimates where a player's answers came from, by the model of Bays, Catalao and Husain (2009).
// Each answer is the right color with some blur, a neighbor's color with the same blur, or a guess
// that could land anywhere.
//
// A few dozen answers are too few to single out one best fit. So this tries a grid of possible
// memories, and averages over them all, weighting each by how well it explains the answers.
import ./answer { Answer }
import ./causes { ByCause, Cause }
import ./hue

// With this many answers, a simulated player's shares are typically right to about ten points.
pub const min_answers = 24

// The grid has every way to split 100% into steps of 5%, with each of these blurs. A blur is a
// standard deviation in degrees, and one that's much wider couldn't be told from guessing.
const steps = 20
const blurs = [4.0, 6.0, 8.0, 10.0, 13.0, 16.0, 20.0, 25.0, 31.0, 40.0, 50.0]

// A mix that's all one cause starts with this much weight, and any other with 1. It's a single
// corner of the grid, so the many mixes near it would otherwise outweigh it even when it's true.
const pure_weight = 15.0

// How much of the weight a range leaves out at each end.
const tail = 0.05

pub data Range { low: Int, high: Int }

pub data Fit {
  // For each answer, the chance that it came from each cause.
  chances: List<ByCause<F64>>,
  // The percentages that each cause's share could well be.
  ranges: ByCause<Range>,
  blur_degrees: F64,
}

// One point of the grid. Its `mix` is counted in steps.
data Memory { mix: ByCause<Int>, blur_index: Int, weight: F64 }

pub fn fit(answers: [Answer]) -> Fit {
  proved require answers.size >= min_answers
  claim result.chances.size == answers.size

  densities_by_blur = blurs.map(blur => answers.map(answer => densities(answer, blur)))
  memories = weigh_memories(densities_by_blur)
  Fit {
    chances: List.filled_by(answers.size, i => chances_for(i, memories, densities_by_blur)),
    ranges: ByCause {
      blur: range_of(:blur, memories),
      swap: range_of(:swap, memories),
      guess: range_of(:guess, memories),
    },
    blur_degrees: memories.sum(memory => memory.weight * blurs[memory.blur_index]),
  }
}

// How many times likelier than a guess each cause is to give this very pick.
fn densities(answer: Answer, blur: F64) -> ByCause<F64> {
  neighbors = answer.question.neighbors()
  near_neighbors = neighbors.sum(other => bell(hue.distance(other.hue, answer.picked), blur))
  ByCause {
    blur: bell(answer.miss(), blur),
    swap: near_neighbors / F64(neighbors.size),
    guess: 1.0,
  }
}

// A normal curve, scaled so that its average over the wheel is 1.
fn bell(degrees: Int, blur: F64) -> F64 {
  root_of_two_pi = 2.5066282746310002
  deviations = F64(degrees) / blur
  (-0.5 * deviations * deviations).exp() * 360.0 / (blur * root_of_two_pi)
}

fn likelihood(mix: ByCause<Int>, density: ByCause<F64>) -> F64 {
  Cause.all.sum(cause => part(cause, mix, density))
}

fn part(cause: Cause, mix: ByCause<Int>, density: ByCause<F64>) -> F64 {
  F64(mix.of(cause)) / F64(steps) * density.of(cause)
}

// The memories that could have given the answers, with weights that add up to 1. There's always
// one, since pure guessing can give any answers at all.
fn weigh_memories(densities_by_blur: [List<ByCause<F64>>]) -> List<Memory> {
  // A few hundred likelihoods would overflow if they were multiplied, so their logarithms are
  // added, and the weights are measured against the largest. Pure guessing scores above 0.
  var scores = List<(ByCause<Int>, Int, F64)>(), best = 0.0
  for mix in mixes() {
    for blur_index, all_densities in densities_by_blur {
      var score = starting_weight(mix).ln()
      for density in all_densities { score += likelihood(mix, density).ln() }
      scores.push((mix, blur_index, score))
      best = max(best, score)
    }
  }

  var memories = List<Memory>()
  for (mix, blur_index, score) in scores {
    weight = (score - best).exp()
    if weight > 0.0 { memories.push(Memory { mix, blur_index, weight }) }
  }

  total = memories.sum(memory => memory.weight)
  for edit memory in memories { memory.weight /= total }
  memories
}

fn starting_weight(mix: ByCause<Int>) -> F64 {
  if Cause.all.any(cause => mix.of(cause) == steps) { pure_weight } else { 1.0 }
}

fn mixes() -> List<ByCause<Int>> {
  var all = List<ByCause<Int>>()
  for blur in 0..=steps {
    for swap in 0..=steps - blur { all.push(ByCause { blur, swap, guess: steps - blur - swap }) }
  }

  all
}

fn chances_for(
  index: Int,
  memories: [Memory],
  densities_by_blur: [List<ByCause<F64>>],
) -> ByCause<F64> {
  var chances = ByCause { blur: 0.0, swap: 0.0, guess: 0.0 }
  for memory in memories {
    density = densities_by_blur[memory.blur_index][index]
    whole = likelihood(memory.mix, density)
    chances.blur += memory.weight * (part(:blur, memory.mix, density) / whole)
    chances.swap += memory.weight * (part(:swap, memory.mix, density) / whole)
    chances.guess += memory.weight * (part(:guess, memory.mix, density) / whole)
  }

  chances
}

fn range_of(cause: Cause, memories: [Memory]) -> Range {
  var weight_by_step = [0.0; steps + 1]
  for memory in memories { weight_by_step[memory.mix.of(cause)] += memory.weight }
  Range { low: percentile(weight_by_step, tail), high: percentile(weight_by_step, 1.0 - tail) }
}

// The least share, as a percentage, that has `fraction` of the weight at or below it.
fn percentile(weight_by_step: [F64], fraction: F64) -> Int {
  var so_far = 0.0
  for step, weight in weight_by_step {
    so_far += weight
    if so_far >= fraction { return step * 100 / steps }
  }

  100
}
