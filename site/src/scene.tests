import random

test "a scene has a window for each resident, in colors 30° apart" (crowd: Crowd, seed: u32) {
  var rng = random.new(seed)
  lights = deal(crowd, edit rng).lights
  expect Set.of(lights.map(light => light.room)).size == crowd

  hues = lights.map(light => Int(light.hue)).sorted()
  for i in 1..crowd { expect hues[i] - hues[i - 1] >= 30 }
  expect hues[0] + 360 - hues[crowd - 1] >= 30
}

test "no room and no part of the wheel is favored" {
  var rng = random.new(1)
  var by_room = [0; 42], by_sector = [0; 12]
  for _ in 0..8400 {
    for light in deal(5, edit rng).lights {
      by_room[light.room] += 1
      by_sector[light.hue / 30] += 1
    }
  }

  expect by_room.all(count => 900 < count < 1100)
  expect by_sector.all(count => 3350 < count < 3650)
}

test "a room that's kept dark is never lit, and none of the others is favored for it" {
  kept_dark: Room = each(0, 20, 41)
  var rng = random.new(1), by_room = [0; 42]
  for _ in 0..8200 {
    for light in deal(5, edit rng, kept_dark).lights { by_room[light.room] += 1 }
  }

  for room, count in by_room {
    expect if room == kept_dark { count == 0 } else { 880 < count < 1120 }
  }
}

// The plain way to be fair: give each window any hue at all, and start again if two are too close.
fn hues_by_trial(crowd: Int, edit rng: Rng) -> List<Int> {
  loop {
    var hues = List<Int>()
    while hues.size < crowd {
      next = rng.below(360)
      if not hues.all(other => 30 <= (next - other).abs() <= 330) { break }
      hues.push(next)
    }

    if hues.size == crowd { return hues }
  }
}

// Colors that were evenly spaced, or ran in order up the building, could be worked out from one.
test "one window's color says no more about the next one's than their distance makes it" {
  crowd: Crowd = each(2, 4, 6)
  var rng = random.new(1), dealt = [0; 12], fair = [0; 12]
  for _ in 0..6000 {
    lights = deal(crowd, edit rng).lights.sorted_by(light => light.room)
    dealt[(lights[1].hue - lights[0].hue).floor_mod(360) / 30] += 1
    hues = hues_by_trial(crowd, edit rng)
    fair[(hues[1] - hues[0]).floor_mod(360) / 30] += 1
  }

  // Each count is about 600, so this is four standard deviations.
  for sector in 0..12 { expect (dealt[sector] - fair[sector]).abs() < 130 }
}

test "a question's neighbors are all the lights but its target" (crowd: Crowd, seed: u32) {
  var rng = random.new(seed)
  scene = deal(crowd, edit rng)
  question = scene.ask(rng.below(scene.lights.size))
  expect question.neighbors() == scene.lights.filter(light => light != question.target())
}
