// The wheel's geometry. Its center is the origin, and angles run clockwise from the top.
import ./hue { Hue }

// The drawing reaches this far from the center, which leaves room for marks round the ring.
pub const reach = 160.0
pub const outer_radius = 134.0
pub const inner_radius = 88.0
pub const middle_radius = (outer_radius + inner_radius) / 2.0

// The angle that a point lies at, to the nearest degree.
pub fn angle_at(x: F64, y: F64) -> Hue {
  hue.turn(0, x.atan2(-y).to_degrees().round().to_int_clamped(-180, 180))
}

// A press that just misses the ring still counts, but one in the middle or a corner doesn't.
pub fn is_on_ring(x: F64, y: F64) -> Bool { inner_radius - 8.0 <= x.hypot(y) <= reach }

// A point's coordinates, as a path has them.
pub fn point(angle: F64, radius: F64) -> Text {
  radians = angle.to_radians()
  "{(radius * radians.sin()).to_fixed(2)} {(-radius * radians.cos()).to_fixed(2)}"
}

// The slice of the ring that has a hue at its middle. Slices overlap, so that no seams show.
pub fn slice(shade: Hue) -> Text {
  (from, to) = (F64(shade) - 1.5, F64(shade) + 1.5)
  "M{point(from, inner_radius)}L{point(from, outer_radius)}"
    + "L{point(to, outer_radius)}L{point(to, inner_radius)}Z"
}

// A line that comes in from the ring's edge at one hue, and then follows the ring for `degrees`.
pub fn arc(from: Hue, degrees: Int) -> Text {
  (start, end) = (F64(from), F64(from + degrees))
  sweep = if degrees >= 0 { 1 } else { 0 }
  "M{point(start, outer_radius + 8.0)}L{point(start, middle_radius)}"
    + "A{middle_radius} {middle_radius} 0 0 {sweep} {point(end, middle_radius)}"
}
