// The apartment block and its windows.
import ./facade { Pane, pane_height, pane_width }
import ./hue { Hue }
import ./scene { Room }
import ./scenery
import ./week { Evening }

// What stands in a window. Each is a small shadow, which leaves most of the color in view.
const silhouettes: List<Text> = [
  // A cat.
  "M33 46c-2-6 0-11 3-13v-8l3 3h4l3-3v8c2 3 3 7 2 11c3 0 3-4 3-7h1.5c0 6-1 9-5 9Z",
  // A plant.
  "M9 46l-1-7h5c-5-2-8-6-8-10c4 1 7 4 8 7c-2-5-1-10 1-14c3 4 3 9 1 14c2-3 5-6 9-6c-1 4-4 7-9 9h5l-1 7Z",
  // Someone looking out.
  "M28 46c0-7 3-10 8-11a6 6.5 0 1 1 6 0c5 1 8 4 8 11Z",
  // Curtains.
  "M0 0H13C12 13 9 23 4 29L6 46H0ZM54 0H41C42 13 45 23 50 29L48 46H54Z",
  // A lamp.
  "M8 46v-2h4V32H5l3-11h10l3 11h-7v12h4v2Z",
  // Books.
  "M31 46V33h4v13ZM36 46V30h4v16ZM45 46l-4-13l3.5-1l4.5 14Z",
  // Two people talking.
  "M3 46c0-6 2-9 6-10a5 5.5 0 1 1 5 0c4 1 6 4 6 10ZM34 46c0-5 2-7 6-8a4.5 5 0 1 1 4 0c4 1 6 3 6 8Z",
  // A hanging light.
  "M38 0h1.5v14c4 1 7 3 8 8H30c1-5 4-7 8-8Z",
]

// `children` are drawn over the building, in its coordinates.
pub view Building(panes: [Pane], children: view(), ...svg) {
  <svg
    class="building"
    viewBox="0 0 {facade.width} {facade.height}"
    preserveAspectRatio="xMidYMax"
    ...
  >
    <filter id="glow" x="-60%" y="-70%" width="220%" height="240%">
      <feGaussianBlur stdDeviation="9"/>
    </filter>
    <scenery.Surroundings/>
    <scenery.Walls/>
    for room, pane in panes key room {
      <g
        class="window"
        data-room={room}
        transform={facade.place(room)}
        style.animation-delay="{room * 45}ms"
      >
        <Glazing pane={pane} room={room}/>
      </g>
    }
    children()
  </svg>
}

pub view Glazing(pane: Pane, room: Room) {
  match pane {
    :dark => {
      <rect class="dark-glass" width={pane_width} height={pane_height}/>
      <Bars/>
    }
    :lit(shade) | :sharp(shade, 0) => <LitRoom shade={shade} room={room}/>
    :sharp(shade, miss) => <Hazy miss={miss} room={room}><LitRoom shade={shade} room={room}/></Hazy>
    // The room's own color shows in a corner, under the one that it borrowed.
    :swapped(own, borrowed) => {
      <Lamplight shade={borrowed}/>
      <path class="own-color" d="M{pane_width} 22V{pane_height}H30Z" fill="{hue.color(own)}"/>
      <path class="arrows" d="M11 14H35M29 8l6 6l-6 6M33 29H9M15 23l-6 6l6 6"/>
    }
    :blank => {
      <rect class="fog" width={pane_width} height={pane_height}/>
      <text class="question-mark" x="27" y="32" aria-hidden="true">"?"</text>
    }
  }
}

view LitRoom(shade: Hue, room: Room) {
  <Lamplight shade={shade}/>
  <path class="silhouette" d={silhouettes[(room * 5 + room / 6) % silhouettes.size]}/>
  <Bars/>
}

view Hazy(miss: Int, room: Room, children: view()) {
  <filter
    id="haze-{room}"
    x="-60%"
    y="-70%"
    width="220%"
    height="240%"
    color-interpolation-filters="sRGB"
  >
    <feGaussianBlur stdDeviation={facade.haze(miss).to_fixed(2)}/>
  </filter>
  <g class="hazy" filter="url(#haze-{room})">children()</g>
}

view Bars() {
  <path class="bars" d="M27 0V{pane_height}M0 14H{pane_width}"/>
}

view Lamplight(shade: Hue) {
  live color = hue.color(shade)

  <rect class="glow" width={pane_width} height={pane_height} fill="{@color}" filter="url(#glow)"/>
  <rect class="light" width={pane_width} height={pane_height} fill="{@color}"/>
}

// A frame round the window whose top left corner is the origin, clear of its sill.
pub view WindowFrame(...rect) {
  <rect x="-7" y="-7" width={pane_width + 14} height={pane_height + 15} rx="6" .../>
}

// The frame closes in by a transform of its own, so a group puts it in its place.
pub view Outline(room: Room) {
  <g class="outline" data-room={room} transform={facade.place(room)}><WindowFrame/></g>
}

// A dashed frame round the window that the pick resembles.
pub view Lookalike(room: Room) {
  <WindowFrame class="lookalike-frame" transform={facade.place(room)}/>
}

// Names each floor after the evening whose answers it holds.
pub view FloorNames() {
  for evening in Evening.all {
    top = facade.top_of(Int(evening) * scene.rooms_per_floor)
    <text class="floor-name" x="52" y={top + 29}>{evening.short_title()}</text>
  }
}
