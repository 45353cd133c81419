// A chart of every answer's miss, with a row for each evening, as in the building.
import ./answer
import ./causes { Cause }
import ./hue
import ./portrait { Keepsake, Portrait }
import ./week { Evening }

const left = 62.0
const units_per_degree = 1.45
const top = 22.0
const row_height = 40.0
const bottom = top + 7.0 * row_height

fn x_of(miss: Int) -> F64 { left + F64(miss) * units_per_degree }

fn y_of(evening: Evening) -> F64 { bottom - (F64(Int(evening)) + 0.5) * row_height }

pub view Misses(portrait: Portrait) {
  <svg viewBox="0 0 370 {bottom + 20.0}" role="group" aria-label="How far off each answer was">
    <text y="12">"Day · lit"</text>
    <text class="middle" x={x_of(90)} y="12">"How far off each answer was"</text>
    <text class="end" x="370" y="12">"Mean"</text>
    for miss in 0..=180 by 45 {
      <path class="rule" d="M{x_of(miss)} {top}V{bottom}"/>
      <text class="middle" x={x_of(miss)} y={bottom + 15.0}>"{miss}°"</text>
    }
    for evening in Evening.all {
      first = Int(evening) * week.glimpses_per_evening
      <Row evening={evening} rooms={portrait.rooms[first..first + week.glimpses_per_evening]}/>
    }
  </svg>
  <ul class="legend">
    for cause in Cause.all {
      <li>
        <svg viewBox="-7 -7 14 14" aria-hidden="true">
          <path class="sample {cause.name}" d={shape(cause)}/>
        </svg>
        {cause.room_word}
      </li>
    }
  </ul>
}

view Row(evening: Evening, rooms: [Keepsake]) {
  <g class="evening" transform="translate(0 {y_of(evening)})">
    <text class="day" y="4">"{evening.short_title()} · {evening.crowd}"</text>
    <path class="rule" d="M{x_of(0)} 0H{x_of(180)}"/>
    // Each dot is at its own height, so that equal misses don't hide one another.
    for i, room in rooms key i {
      <path
        class="dot {room.fate().name}"
        d={shape(room.fate())}
        transform="translate({x_of(room.answer.miss()).to_fixed(1)} {4 * i - 10})"
        fill="{hue.color(room.answer.picked)}"
      />
    }
    <text class="mean end" x="370" y="4">
      "{answer.average_miss(rooms.map(room => room.answer))}°"
    </text>
  </g>
}

table shape(cause: Cause) -> Str {
  :blur  => "M-4.5 0a4.5 4.5 0 1 0 9 0a4.5 4.5 0 1 0-9 0"
  :swap  => "M0-6.5L6.5 0L0 6.5L-6.5 0Z"
  :guess => "M-4-4L4 4M-4 4L4-4"
}
