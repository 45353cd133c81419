import test_tabs { BrowserTab, becomes_true, css, open_blank_tab, open_tab, wait }

import ./helpers { exact_week, fading_week, swapping_week, week_of }
import ./page_helpers {
  filed_weeks, give_answer, leave_room, listed_weeks, open_after, open_after_crash, open_with,
  picks_of, saved_week, stored_texts, warns_of_storage,
}

with test_tabs

fn press_all(tab: BrowserTab, buttons: [Str]) {
  for button in buttons {
    wait(1s)
    tab.click(button)
  }
}

test "after a crash, a finished week is kept, an erased one isn't, and no number is used again" {
  set_time_limit(120s)
  tab = open_after([fading_week(), week_of(30, picks: [0])])
  on_disk = stored_texts(tab)
  var picks = List.filled(30, 0)
  for _ in 0..12 { picks.push(give_answer(tab)) }
  press_all(tab, ["Next", "My diary", "Erase Week 1", "Erase it"])
  wait(5s)
  tab.close()

  again = open_after_crash(on_disk)
  press_all(again, ["My diary"])
  expect again.texts(css(".cards h3")) == ["Week 2"] and picks_of(filed_weeks(again)[0].1) == picks
  press_all(again, ["Back"])
  for _ in 0..42 { _ = give_answer(again) }
  expect filed_weeks(again).map(filed => filed.0) == [2, 3]
}

test "a first visit's answers outlast a crash, and so does giving them up" {
  first = open_tab("/")
  for _ in 0..12 { _ = give_answer(first) }
  first.close()

  second = open_after_crash(Map())
  expect second.is_visible("Carry on with Wednesday")
  on_disk = stored_texts(second)
  press_all(second, ["Start a new week", "Erase and start"])
  second.close()
  expect open_after_crash(if each(true, false) { on_disk } else { Map() })
    .is_visible("Begin on Monday")
}

test "what was saved before there were backups carries over, even if storage is full" {
  set_time_limit(120s)
  tab = open_blank_tab()
  tab.store(:local, "diary/1", json.encode(fading_week()))
  tab.store(:local, "diary/2", "erased")
  tab.store(:local, "diary/3", json.encode(swapping_week()))
  answers = json.encode(week_of(20, picks: [0]).answers)
  tab.store(:local, "week", "\{\"answers\":{answers},\"last_number\":3}")
  if each(true, false) { leave_room(tab, 0) }
  for _ in 0..2 {
    tab.visit("/")
    expect tab.is_visible("Carry on with Thursday")
    press_all(tab, ["My diary"])
    expect listed_weeks(tab) == ["Week 3: 53/46/1", "Week 1: 60/0/40"]
  }

  tab.store(:local, "filler", none)
  press_all(tab, ["Back"])
  for _ in 20..42 { _ = give_answer(tab) }
  expect filed_weeks(tab).map(filed => filed.0) == [1, 3, 4]
}

test "a week that there's no room to put back stays in the backup, while play goes on" {
  set_time_limit(120s)
  tab = open_with(week_of(41, picks: [0]))
  on_disk = stored_texts(tab)
  _ = give_answer(tab)
  finished = saved_week(tab)
  var picks: List<Int> = [give_answer(tab)]
  tab.close()

  // Something else on the site has taken the room.
  again = open_blank_tab()
  for key in again.stored_keys(:local) { again.store(:local, key, on_disk.get(key)) }
  leave_room(again, 0)
  again.visit("/")
  expect becomes_true(5s, () => again.is_visible("Carry on with Monday"))
  expect warns_of_storage(again) and filed_weeks(again).is_empty()
  picks.push(give_answer(again))

  again.store(:local, "filler", none)
  if each(true, false) { again.reload() }
  picks.push(give_answer(again))
  expect filed_weeks(again) == [(1, finished)] and picks_of(saved_week(again)) == picks
  again.reload()
  expect again.is_visible("Carry on with Monday") and not warns_of_storage(again)
}

test "a backup that's ahead replaces no filed week, and brings back no erased one" {
  tab = open_after([fading_week(), swapping_week(), week_of(1, picks: [0])])
  var on_disk = stored_texts(tab)
  tab.close()
  _ = on_disk.swap_remove(stamp_key)
  (on_disk["diary/1"], on_disk["diary/2"]) = ("erased", json.encode(exact_week()))
  expect filed_weeks(open_after_crash(on_disk)) == [(2, exact_week())]
}

test "a damaged backup costs nothing that's stored, and is made afresh" {
  tab = open_with(week_of(8, picks: [0]))
  tab.store_file(file_key, "damaged")
  tab.reload()
  expect tab.is_visible("Carry on with Tuesday") and not warns_of_storage(tab)
  tab.close()
  expect saved_week(open_after_crash(Map())) == week_of(8, picks: [0])
}

test "a visit with no room for the stamp doesn't later undo what an older page has saved" {
  tab = open_blank_tab()
  tab.store(:local, "week", json.encode(week_of(8, picks: [0])))
  leave_room(tab, 0)
  tab.visit("/")
  wait(5s)
  tab.close()

  again = open_blank_tab()
  again.store(:local, "filler", none)
  again.store(:local, "week", json.encode(week_of(20, picks: [0])))
  again.visit("/")
  wait(5s)
  expect again.is_visible("Carry on with Thursday") and not warns_of_storage(again)
}
