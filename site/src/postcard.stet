// The final picture as a few lines of text, to send to a friend.
import ./causes { Cause }
import ./portrait { Portrait }
import ./scene { rooms_per_floor }

table square(cause: Cause) -> Str {
  :blur  => "🟨"
  :swap  => "🔁"
  :guess => "⬛"
}

pub fn write(portrait: Portrait) -> Text {
  var lines: List<Text> = ["The Color of That Window"]
  for floor in reverse 0..scene.floors {
    rooms = portrait.rooms[floor * rooms_per_floor..(floor + 1) * rooms_per_floor]
    lines.push(rooms.map(room => square(room.fate())).join(""))
  }

  for cause in Cause.all {
    lines.push(
      "{square(cause)} {portrait.breakdown.percent.of(cause)}% {cause.title.lower_ascii()}"
    )
  }

  lines.join("\n")
}
