// Colors, as angles on a wheel.
import colors { Color }

pub type Hue = Int where 0 <= it < 360

// Every hue is shown at one lightness and one strength in Oklab, so that equal angles look about
// equally different, and no window is easier to remember for being brighter. This is as strong as
// an ordinary screen can show all the way round.
const lightness = 0.75
const chroma = 0.127

pub fn color(hue: Hue) -> Color {
  angle = F64(hue).to_radians()
  colors.oklab(lightness, chroma * angle.cos(), chroma * angle.sin())
}

// The hue that lies `degrees` further round the wheel.
pub fn turn(hue: Hue, degrees: Int) -> Hue { (hue + degrees).floor_mod(360) }

// The shortest turn that leads from one hue to another.
pub fn offset(from: Hue, to: Hue) -> Int {
  claim -180 <= result < 180 and turn(from, result) == to

  (to - from + 180).floor_mod(360) - 180
}

// How many degrees apart two hues are, the short way round.
pub fn distance(a: Hue, b: Hue) -> Int {
  claim result == offset(a, b).abs()

  gap = (a - b).abs()
  min(gap, 360 - gap)
}

pub table name(hue: Hue) -> Str {
  15..=44   => "coral"
  45..=74   => "orange"
  75..=104  => "gold"
  105..=129 => "olive"
  130..=164 => "green"
  165..=204 => "teal"
  205..=234 => "sky blue"
  235..=274 => "blue"
  275..=304 => "violet"
  305..=334 => "orchid"
  else      => "pink"
}
