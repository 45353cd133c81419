expect distance(350, 10) == 20 and distance(10, 350) == 20 and distance(0, 180) == 180
expect offset(350, 10) == 20 and offset(10, 350) == -20
expect turn(5, -10) == 355 and turn(355, 10) == 5

test "a screen can show every hue, at one lightness and at its own angle" {
  for hue in 0..360 {
    (light, a, b) = color(hue).to_oklab()
    expect light.is_near(0.75, 0.003) and a.hypot(b).is_near(0.127, 0.003)
    expect distance(turn(0, b.atan2(a).to_degrees().round().to_int_clamped()), hue) <= 1
  }
}

// A screen has only 256 levels of red, green and blue, so hues a single degree apart can round to
// the same color.
test "hues that are two degrees apart never look the same" {
  for a in 0..360 {
    for b in 0..360 { expect distance(a, b) < 2 or color(a) != color(b) }
  }
}
