import ./helpers { exact_week, fading_week, swapping_week, week_of }

fn old_save(played: Week) -> Save {
  json.try_decode<Save>(json.encode(played)) else panic("an old save can't be read")
}

fn play(edit saved: Save, played: Week, highest: Int = 0) {
  for given in played.answers { expect saved.record(given, highest) }
}

test "a week that was saved before there was a diary carries on, or becomes Week 1" {
  played = week_of(each(0, 41, 42), picks: [10])
  var saved = old_save(played)
  expect saved.is_in_step(Map()) == not played.is_over()
  for _ in 0..3 { saved.give_number(0) }
  expect saved.week() == played
  expect saved.held().keys() == if played.is_over() { [1] } else { [] }
  expect json.try_decode<Save>(json.encode(saved)) == saved
  expect json.try_decode<Week>(json.encode(saved)) == played
}

test "weeks that are alike get their own numbers, after any that has a page" {
  var saved = Save()
  for highest in [0, 0, 7] {
    expect saved.start_next(highest)
    play(edit saved, exact_week(), highest)
  }

  expect saved.held().keys() == [1, 2, 8]
}

test "a finished week can't be given up, and an unfinished one can't be moved on from" {
  var saved = old_save(fading_week())
  expect not saved.give_up(fading_week()) and saved.start_next(0)
  play(edit saved, week_of(3, picks: [0]))
  expect not saved.start_next(0) and not saved.give_up(week_of(2, picks: [0]))
  expect saved.give_up(week_of(3, picks: [0])) and saved.week().answers.is_empty()
  expect saved.held().get(1) == fading_week()
}

test "a week is held until its page can be read, or is erased" {
  var saved = Save()
  for _ in 0..4 {
    play(edit saved, swapping_week())
    expect saved.start_next(0)
  }

  var pages: Pages = Map()
  (pages[1], pages[2], pages[3]) = (:filed(swapping_week()), :erased, :damaged)
  saved.release(pages)
  expect saved.held().keys() == [3, 4]

  listed = diary.of(pages, saved.held())
  expect listed.entries.map(entry => entry.number) == [4, 3, 1] and listed.damaged_count == 0
  expect diary.of(pages, Map()).damaged_count == 1
}
