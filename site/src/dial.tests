expect angle_at(0.0, -100.0) == 0 and angle_at(100.0, 0.0) == 90
expect angle_at(0.0, 100.0) == 180 and angle_at(-70.0, -70.0) == 315
expect is_on_ring(0.0, 110.0) and not is_on_ring(20.0, 20.0) and not is_on_ring(150.0, 150.0)
expect slice(90) == "M87.97 -2.30L133.95 -3.51L133.95 3.51L87.97 2.30Z"
expect arc(30, -30) == "M71.00 -122.98L55.50 -96.13A111 111 0 0 0 0.00 -111.00"

test "a point is read back as the angle that it was drawn at" {
  for angle in 0..360 {
    numbers = point(F64(angle), middle_radius).split(' ').list().filter_map(part => part.to_float())
    expect angle_at(numbers[0], numbers[1]) == angle
  }
}
