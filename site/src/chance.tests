test "every lit window is asked about equally often" {
  crowd: Crowd = each(2..=8)
  dealt = deal(crowd)
  var times_asked = Map<Int, Int>()
  for _ in 0..crowd * 2000 {
    times_asked.get_or_insert(ask_about(dealt).target().room, 0) += 1
  }

  expect times_asked.size == crowd
  for light in dealt.lights { expect 1800 < (times_asked.get(light.room) else 0) < 2200 }
}
