import ./helpers { answer_to }

test "a miss is measured the short way round the wheel" {
  answer = answer_to([350, 100], picked: 15)
  expect answer.miss() == 25 and answer.error() == 25
  expect answer_to([10, 100], picked: 300).error() == -70
}

test "a pick has a lookalike only if it's within 15° of a neighbor, and further from the truth" {
  expect answer_to([0, 100, 200], picked: 215).lookalike() == Light { room: 2, hue: 200 }
  expect answer_to([0, 100, 200], picked: 216).lookalike() is none
  expect answer_to([0, 30], picked: 15).lookalike() is none
  expect answer_to([0, 30], picked: 16).lookalike() == Light { room: 1, hue: 30 }
}

test "the average miss is rounded to the nearest degree" {
  expect average_miss([answer_to([0, 90], picked: 10), answer_to([0, 90], picked: 345)]) == 13
}
