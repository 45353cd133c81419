// The three things that an answer can come from, and how to share a whole number between them.

pub table Cause | title: Str    | room_word: Str {
  blur          | "Slight blur" | "sharp"
  swap          | "Borrowed"    | "swapped"
  guess         | "Pure guess"  | "blank"
}

pub data ByCause<T> { blur: T, swap: T, guess: T }

pub fn ByCause.of(self, cause: Cause) -> read T {
  match cause {
    :blur => @blur
    :swap => @swap
    :guess => @guess
  }
}

// The claims about every cause go through `of`, so this makes sure that they reach all three.
pub proof fn each_cause_has_its_own_part(parts: ByCause<Int>) {
  claim (parts.of(:blur), parts.of(:swap), parts.of(:guess))
    == (parts.blur, parts.swap, parts.guess)
}

pub spec fn total(counts: ByCause<Int>) -> Int { counts.blur + counts.swap + counts.guess }

// Shares out `whole` in proportion to the weights. Rounding each part by itself could give 99 or
// 101 percent, so all are rounded down, and what's left goes to those that lost the most by that.
pub fn apportion(whole: Int, weights: ByCause<Int>) -> ByCause<Int> {
  require whole >= 0 and weights.blur >= 0 and weights.swap >= 0 and weights.guess >= 0
  require weights.blur + weights.swap + weights.guess > 0
  claim total(result) == whole

  // Each part is less than 1 away from its exact value.
  claim every cause: Cause {
    (result.of(cause) * total(weights) - whole * weights.of(cause)).abs() < total(weights)
  }

  claim every cause: Cause { 0 <= result.of(cause) <= whole }

  // Rounding never puts a lesser cause ahead of a greater one.
  claim every a: Cause {
    every b: Cause {
      if weights.of(a) > weights.of(b) { result.of(a) >= result.of(b) }
    }
  }

  sum = weights.blur + weights.swap + weights.guess
  (blur, blur_lost) = divide(whole * weights.blur, sum)
  (swap, swap_lost) = divide(whole * weights.swap, sum)
  (guess, guess_lost) = divide(whole * weights.guess, sum)
  left_over = whole - blur - swap - guess

  // A part is rounded up if fewer than `left_over` others have a better case. Ties go to the first.
  ahead_of_blur = one_if(swap_lost > blur_lost) + one_if(guess_lost > blur_lost)
  ahead_of_swap = one_if(blur_lost >= swap_lost) + one_if(guess_lost > swap_lost)
  ahead_of_guess = one_if(blur_lost >= guess_lost) + one_if(swap_lost >= guess_lost)
  ByCause {
    blur: blur + one_if(ahead_of_blur < left_over),
    swap: swap + one_if(ahead_of_swap < left_over),
    guess: guess + one_if(ahead_of_guess < left_over),
  }
}

fn divide(number: Int, divisor: Int) -> (Int, Int) { (number / divisor, number % divisor) }

fn one_if(condition: Bool) -> Int {
  if condition { 1 } else { 0 }
}
