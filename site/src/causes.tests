fn parts(whole: Int, blur: Int, swap: Int, guess: Int) -> (Int, Int, Int) {
  result = apportion(whole, ByCause { blur, swap, guess })
  (result.blur, result.swap, result.guess)
}

// Rounding to the nearest would make these add up to 99 and 101.
expect parts(100, 1, 1, 1) == (34, 33, 33)
expect parts(100, 166, 167, 667) == (16, 17, 67)

expect parts(100, 0, 0, 7) == (0, 0, 100)
expect parts(42, 61, 18, 21) == (26, 7, 9)

test "parts are rounded to the nearest whenever that adds up" (a: u8, b: u8, c: u8) {
  (blur, swap, guess) = (Int(a) + 1, Int(b), Int(c))
  sum = blur + swap + guess
  nearest = [blur, swap, guess].map(weight => (200 * weight + sum) / (2 * sum))
  if nearest.sum() == 100 {
    expect parts(100, blur, swap, guess) == (nearest[0], nearest[1], nearest[2])
  }
}
