// Where things are in the drawing of the building, and what each window shows.
import ./hue { Hue }
import ./scene { Light, Room, Scene }

pub const width = 600
pub const height = 610
pub const pane_width = 54
pub const pane_height = 46

// The building's front wall.
pub const wall_left = 62
pub const wall_top = 84
pub const wall_width = 476

// The ledge under the lowest floor of rooms.
pub const ledge_top = 538
pub const ledge_bottom = 544

// For a small picture of just the rooms: the wall, from its top down to the ledge.
pub const rooms_view_box = "{wall_left} {wall_top} {wall_width} {ledge_bottom - wall_top}"

pub type Pane =
  | dark
  | lit(Hue)
  | sharp(picked: Hue, miss: Int)
  | swapped(own: Hue, borrowed: Hue)
  | blank

// How far a sharp room's light is smeared, in the drawing's units. It levels off, so that a wide
// miss still shows its color, and stays out of the next window.
pub fn haze(miss: Int) -> F64 { 9.0 * F64(miss) / F64(miss + 50) }

pub fn floor_of(room: Room) -> Int { room / scene.rooms_per_floor }

pub fn column_of(room: Room) -> Int { room % scene.rooms_per_floor }

pub fn left_of(room: Room) -> Int { 83 + 76 * column_of(room) }

pub fn top_of(room: Room) -> Int { 476 - 62 * floor_of(room) }

// A transform that puts the origin at the top left corner of the room's window.
pub fn place(room: Room) -> Text { "translate({left_of(room)} {top_of(room)})" }

// The room that's a step away, or the same one at the building's edge.
pub fn next_door(room: Room, across: Int = 0, up: Int = 0) -> Room {
  column = (column_of(room) + across).clamp(0, scene.rooms_per_floor - 1)
  floor = (floor_of(room) + up).clamp(0, scene.floors - 1)
  floor * scene.rooms_per_floor + column
}

pub fn address(room: Room) -> Text { "floor {floor_of(room) + 1}, window {column_of(room) + 1}" }

// A pane for every room, all dark but for these lights.
pub fn lit_by(lights: [Light]) -> List<Pane> {
  claim result.size == 42
  claim every room: Room {
    match result[room] {
      :lit(shade) => lights.has(Light { room, hue: shade })
      :dark => not lights.any(light => light.room == room)
      else => false
    }
  }

  var panes = List.filled(scene.room_count, Pane.dark)
  for light in lights { panes[light.room] = :lit(light.hue) }
  panes
}

// No light of a scene is lost or recolored on the way to its window.
pub proof fn a_scene_lights_its_own_windows(dealt: Scene) {
  claim every light in dealt.lights { lit_by(dealt.lights)[light.room] == :lit(light.hue) }
}

// No window is hidden behind another, or outside the picture.
pub proof fn every_window_has_its_own_place(room: Room, other: Room) {
  claim 0 <= left_of(room) <= width - pane_width and 0 <= top_of(room) <= height - pane_height
  claim room == other
    or (left_of(room) - left_of(other)).abs() > pane_width
    or (top_of(room) - top_of(other)).abs() > pane_height
}
