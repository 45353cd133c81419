// One glimpse of the building: which windows are lit, in what colors, and which is asked about.
import json { Json }
import random { Rng }

import ./hue { Hue }

pub const floors = 7
pub const rooms_per_floor = 6
pub const room_count = floors * rooms_per_floor

// No two colors in a scene are closer than this many degrees.
pub const min_distance = 30

// Rooms are numbered from left to right, starting on the lowest floor.
pub type Room = Int where 0 <= it < room_count

// How many residents are at home, each behind one lit window.
pub type Crowd = Int where 2 <= it <= 8

pub data Light { room: Room, hue: Hue }
Light is Json

pub type Scene { pub readonly lights: List<Light> }
  claim 2 <= @lights.size <= 8
  // allow(slow-guard): there are at most eight lights.
  claim every later in 0..@lights.size {
    every earlier in 0..later { are_distinct(@lights[earlier], @lights[later]) }
  }

pub Scene is Json

fn are_distinct(a: Light, b: Light) -> Bool {
  a.room != b.room and hue.distance(a.hue, b.hue) >= min_distance
}

// Any room may be lit but `kept_dark`.
pub fn deal(crowd: Crowd, edit rng: Rng, kept_dark: Room? = none) -> Scene {
  claim result.lights.size == crowd
  claim every light in result.lights { light.room != kept_dark }
  claim never panics

  var candidates = List<Room>.filled_by(room_count, room => room)
  if kept_dark is some(room) { _ = candidates.remove(room) }
  rooms = rng.sample(candidates, crowd)
  hues = choose_hues(crowd, edit rng)
  Scene { lights: List.filled_by(crowd, i => Light { room: rooms[i], hue: hues[i] }) }
}

// Each color first reserves its minimum distance. What's left of the wheel is shared out between
// them at random, and then the whole set is turned, so that every hue is as likely as any other.
fn choose_hues(crowd: Crowd, edit rng: Rng) -> List<Hue> {
  claim result.size == crowd
  claim every later in 0..crowd {
    every earlier in 0..later { hue.distance(result[earlier], result[later]) >= min_distance }
  }

  spare = 360 - crowd * min_distance
  var slack = List<Int>()
  for _ in 0..crowd { slack.push(rng.below(spare + 1)) }
  slack.sort()

  start: Hue = rng.below(360)
  List.filled_by(crowd, i => hue.turn(start, i * min_distance + slack[i]))
}

// A scene whose lights have gone out, and the place in it of the one that's asked about.
pub type Question { pub readonly scene: Scene, asked: Size }
  claim @asked < @scene.lights.size

pub Question is Json

// `roll` is the throw of a die that has a side for each light, numbered from 0.
pub fn Scene.ask(self, roll: Size) -> Question {
  proved require roll < @lights.size
  claim result.scene == self

  Question { scene: self, asked: roll }
}

pub fn Question.target(self) -> Light { @scene.lights[@asked] }

// The other lit windows.
pub fn Question.neighbors(self) -> List<Light> {
  claim result.size == @scene.lights.size - 1
  claim every light in @scene.lights { result.has(light) == (light.room != @target().room) }
  claim every light in result { @scene.lights.has(light) }

  var others = @scene.lights
  _ = others.remove(@asked)
  others
}

// Each lit window is asked about on one side of the die and on no other, so a fair die makes them
// equally likely. No side asks about a dark window.
pub proof fn every_light_has_one_side(scene: Scene, side: Size, roll: Size) {
  require side < scene.lights.size and roll < scene.lights.size
  claim (scene.ask(roll).target().room == scene.lights[side].room) == (roll == side)
  claim scene.lights.has(scene.ask(roll).target())
}

// No two lit windows are too alike to tell apart, whichever way round the wheel they're compared.
pub proof fn no_two_lights_look_alike(scene: Scene, a: Size, b: Size) {
  require a < scene.lights.size and b < scene.lights.size and a != b
  claim 30 <= (scene.lights[a].hue - scene.lights[b].hue).abs() <= 330
}
