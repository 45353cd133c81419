import random

test "a scene has a window for each resident, in colors 30° apart" (crowd: Crowd, seed: u32) {
  var rng = random.new(seed)
  lights = deal(crowd, edit rng).lights
  expect Set.of(lights.map(light => light.room)).size == crowd

  hues = lights.map(light => Int(light.hue)).sorted()
  for i in 1..crowd { expect hues[i] - hues[i - 1] >= 30 }
  expect hues[0] + 360 - hues[crowd - 1] >= 30
}

test "no room and no part of the wheel is favored" {
  var rng = random.new(1)
  var by_room = [0; 42], by_sector = [0; 12]
  for _ in 0..8400 {
    for light in deal(5, edit rng).lights {
      by_room[light.room] += 1
      by_sector[light.hue / 30] += 1
    }
  }

  expect by_room.all(count => 900 < count < 1100)
  expect by_sector.all(count => 3350 < count < 3650)
}

test "a question's neighbors are all the lights but its target" (crowd: Crowd, seed: u32) {
  var rng = random.new(seed)
  scene = deal(crowd, edit rng)
  question = scene.ask(rng.below(scene.lights.size))
  expect question.neighbors() == scene.lights.filter(light => light != question.target())
}
