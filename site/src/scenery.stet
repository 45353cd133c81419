// The parts of the picture that never light up: the sky, the city and the building's walls.
import random

import ./facade { ledge_bottom, ledge_top, wall_left, wall_top, wall_width }
import ./scene

// The sky and the city run far past the picture's edges, to fill a wide screen.
const far_left = -1500
const far_right = 2400
const street = 596

const stars = scatter_stars()
const far_city = skyline(seed: 4, tallest: 330)
const near_city = skyline(seed: 9, tallest: 190)

// Each star is a line of no length, which a round cap turns into a dot.
fn scatter_stars() -> Text {
  var rng = random.new(2), path = ""
  for _ in 0..420 {
    path += "M{rng.between(far_left, far_right)} {rng.between(-400, 340)}h0"
  }

  path
}

fn skyline(seed: Int, tallest: Int) -> Text {
  var rng = random.new(seed), x = far_left, path = "M{far_left} {street}"
  while x < far_right {
    x += rng.between(40, 110)
    path += "V{street - rng.between(tallest / 3, tallest)}H{x}"
  }

  path + "V{street}Z"
}

pub view Surroundings() {
  <path class="stars" d={stars}/>
  <path class="moon" d="M548 6a26 26 0 1 0 26 38a23 23 0 0 1-26-38Z"/>
  <path class="far-city" d={far_city}/>
  <path class="near-city" d={near_city}/>
  <rect class="street" x={far_left} y={street} width={far_right - far_left} height="14"/>
}

pub view Walls() {
  <defs>
    <pattern id="bricks" width="24" height="12" patternUnits="userSpaceOnUse">
      <path class="mortar" d="M0 0H24M0 6H24M6 0V6M18 6V12"/>
    </pattern>
  </defs>
  <Roof/>
  <rect class="wall" x={wall_left} y={wall_top} width={wall_width} height={street - wall_top}/>
  <rect fill="url(#bricks)" x={wall_left} y={wall_top} width={wall_width} height="456"/>
  <path class="trim" d="M52 76H548V84H544V90H56V84H52ZM58 {ledge_top}H542V{ledge_bottom}H58Z"/>
  for room in 0..scene.room_count {
    <path class="trim" transform={facade.place(room)} d="M-2-2H56V46H59V51H-5V46H-2Z"/>
  }
  <Entrance/>
}

view Roof() {
  <path
    class="rooftop"
    d="M122 22L150 4L178 22H174V56H126V22ZM396 50H452V76H396ZM474 58H488V76H474Z"
  />
  <path
    class="ironwork"
    d="M131 56V76M169 56V76M131 58L169 75M169 58L131 75M126 33H174M126 45H174"
  />
  <path
    class="ironwork"
    d="M436 50V12M424 20H448M428 28H444M210 76V54M320 76V54M210 55Q265 68 320 55"
  />
  <path class="rooftop" d="M232 59h14v13h-14ZM256 61h10v9h-10ZM278 60h16v12h-16Z"/>
}

view Entrance() {
  <path class="trim" d="M264 {street}V560H256L264 549H336L344 560H336V{street}Z"/>
  <path class="doors" d="M272 563h26v33h-26ZM302 563h26v33h-26Z"/>
  for x in [83, 159, 387, 463] {
    <rect class="doors" x={x} y="558" width="54" height="22" rx="2"/>
  }
  for x in [238, 362] {
    <path class="shrub" d="M{x - 7} {street}l-2-12h6a12 13 0 1 1 6 0h6l-2 12Z"/>
  }
}
