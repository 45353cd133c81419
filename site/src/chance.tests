import ./helpers { week_of }
import ./week { Week }

test "every lit window is asked about equally often" {
  crowd: Crowd = each(2..=8)
  dealt = deal(crowd)
  var times_asked = Map<Int, Int>()
  for _ in 0..crowd * 2000 {
    times_asked.get_or_insert(ask_about(dealt).target().room, 0) += 1
  }

  expect times_asked.size == crowd
  for light in dealt.lights { expect 1800 < (times_asked.get(light.room) else 0) < 2200 }
}

test "no scene comes up twice, and every room and hue comes up" {
  crowd: Crowd = each(2..=8)
  scenes = List.filled_by(3000, _ => deal(crowd).lights)

  // Two lights make 186 million scenes, so a much longer run would have a repeat by chance.
  expect Set.of(scenes[..300]).size == 300
  expect Set.of(scenes.flat_map(lights => lights.map(light => light.room))).size == 42
  expect Set.of(scenes.flat_map(lights => lights.map(light => light.hue))).size == 360
}

// A thousand tries take the page three minutes, so these go straight to its dice.
fn rooms_asked_after(played: Week) -> List<Int> {
  tonight = played.tonight() else panic("the week is over")
  var rooms = Set<Int>()
  for _ in 0..1000 {
    rooms.add(ask_about(deal(tonight.crowd, played.latest_room())).target().room)
  }

  rooms.keys().sorted()
}

test "any window may be asked about, but the one that the latest answer was about" {
  (bottom_left, top_right) = (0, 41)
  expect rooms_asked_after(Week()) == List.filled_by(42, room => room)
  one_answer = week_of(1, picks: [0], rooms: [bottom_left])
  expect rooms_asked_after(one_answer) == List.filled_by(41, room => room + 1)
  two_answers = week_of(2, picks: [0], rooms: [bottom_left, top_right])
  expect rooms_asked_after(two_answers) == List.filled_by(41, room => room)
}
