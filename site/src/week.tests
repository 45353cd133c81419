import random

import ./helpers { answer_to }

test "a week takes six answers an evening, and then no more" {
  var rng = random.new(1), week = Week()
  for evening in Evening.all {
    for done in 0..6 {
      expect week.tonight() == evening and week.answers_on(evening).size == done
      expect week.record(Answer { question: scene.deal(evening.crowd, edit rng).ask(0), picked: 0 })
      expect week.latest_evening() == evening and week.is_between_evenings() == (done == 5)
    }
  }

  expect week.is_over() and week.tonight() is none
  expect week.answers_on(:tuesday) == week.answers[6..12]
  expect not week.record(week.answers[41])
  expect json.try_decode<Week>(json.encode(week)) == week
}

test "the latest room is the one that the last answer was asked about, and a new week has none" {
  var rng = random.new(1), week = Week()
  expect week.latest_room() is none
  for glimpse in 0..42 {
    dealt = scene.deal(evening_of(glimpse).crowd, edit rng)
    roll = rng.below(dealt.lights.size)
    expect week.record(Answer { question: dealt.ask(roll), picked: 0 })
    expect week.latest_room() == dealt.lights[roll].room
  }
}

test "an answer from another evening is refused" {
  var week = Week()
  expect not week.record(answer_to([0, 90, 180], picked: 0)) and week.answers.is_empty()
}

test "a saved week that breaks a rule isn't read" {
  var week = Week()
  expect week.record(answer_to([100, 130], picked: 5))
  saved = json.encode(week)
  expect json.try_decode<Week>(saved) == week
  expect json.try_decode<Week>(saved.replace("130", "129")) is none
  expect json.try_decode<Week>(saved.replace(`"room":1`, `"room":0`)) is none
  expect json.try_decode<Week>(saved.replace(`"asked":0`, `"asked":2`)) is none
  expect json.try_decode<Week>(saved.replace("130}", `130},{"room":2,"hue":300}`)) is none
}
