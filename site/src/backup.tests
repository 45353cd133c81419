import test_tabs { becomes_true, css, open_blank_tab, open_tab, wait }

import ./helpers { exact_week, fading_week, swapping_week, week_of }
import ./play_helpers { play_next_glimpse, wait_and_click }
import ./screen_helpers { listed_weeks, warns_of_storage }
import ./storage_helpers {
  filed_weeks, leave_room, numbers_filed, open_after, open_after_crash, open_with, picks_of,
  saved_week, stored_texts,
}

with test_tabs

test "after a crash, a finished week is kept, an erased one isn't, and no number is used again" {
  set_time_limit(120s)
  tab = open_after([fading_week(), week_of(30, picks: [0])])
  on_disk = stored_texts(tab)
  var picks = List.filled(30, 0)
  for _ in 0..12 { picks.push(play_next_glimpse(tab)) }
  wait_and_click(tab, ["Next", "My diary", "Erase Week 1", "Erase it"])
  wait(5s)
  tab.close()

  again = open_after_crash(on_disk)
  wait_and_click(again, ["My diary"])
  expect again.texts(css(".cards h3")) == ["Week 2"] and picks_of(filed_weeks(again)[0].1) == picks
  wait_and_click(again, ["Back"])
  for _ in 0..42 { _ = play_next_glimpse(again) }
  expect numbers_filed(again) == [2, 3]
}

test "a first visit's answers outlast a crash, and so does giving them up" {
  first = open_tab("/")
  for _ in 0..12 { _ = play_next_glimpse(first) }
  first.close()

  second = open_after_crash(Map())
  expect second.is_visible("Carry on with Wednesday")
  on_disk = stored_texts(second)
  wait_and_click(second, ["Start a new week", "Erase and start"])
  second.close()
  expect open_after_crash(if each(true, false) { on_disk } else { Map() })
    .is_visible("Begin on Monday")
}

test "what was saved before there were backups carries over, even if storage is full" {
  set_time_limit(120s)
  tab = open_blank_tab()
  tab.store(:local, "diary/1", json.encode(fading_week()))
  tab.store(:local, "diary/2", "erased")
  tab.store(:local, "diary/3", json.encode(swapping_week()))
  answers = json.encode(week_of(20, picks: [0]).answers)
  tab.store(:local, "week", "\{\"answers\":{answers},\"last_number\":3}")
  if each(true, false) { leave_room(tab, 0) }
  for _ in 0..2 {
    tab.visit("/")
    expect tab.is_visible("Carry on with Thursday")
    wait_and_click(tab, ["My diary"])
    expect listed_weeks(tab) == ["Week 3: 53/46/1", "Week 1: 60/0/40"]
  }

  tab.store(:local, "filler", none)
  wait_and_click(tab, ["Back"])
  for _ in 20..42 { _ = play_next_glimpse(tab) }
  expect numbers_filed(tab) == [1, 3, 4]
}

test "a week that there's no room to put back stays in the backup, while play goes on" {
  set_time_limit(120s)
  tab = open_with(week_of(41, picks: [0]))
  on_disk = stored_texts(tab)
  _ = play_next_glimpse(tab)
  finished = saved_week(tab)
  var picks: List<Int> = [play_next_glimpse(tab)]
  tab.close()

  // Something else on the site has taken the room.
  again = open_blank_tab()
  for key in again.stored_keys(:local) { again.store(:local, key, on_disk.get(key)) }
  leave_room(again, 0)
  again.visit("/")
  expect becomes_true(5s, () => again.is_visible("Carry on with Monday"))
  expect warns_of_storage(again) and filed_weeks(again).is_empty()
  picks.push(play_next_glimpse(again))

  again.store(:local, "filler", none)
  if each(true, false) { again.reload() }
  picks.push(play_next_glimpse(again))
  expect filed_weeks(again) == [(1, finished)] and picks_of(saved_week(again)) == picks
  again.reload()
  expect again.is_visible("Carry on with Monday") and not warns_of_storage(again)
}

test "a backup that's ahead replaces no filed week, and brings back no erased one" {
  tab = open_after([fading_week(), swapping_week(), week_of(1, picks: [0])])
  var on_disk = stored_texts(tab)
  tab.close()
  _ = on_disk.swap_remove(stamp_key)
  (on_disk["diary/1"], on_disk["diary/2"]) = ("erased", json.encode(exact_week()))
  expect filed_weeks(open_after_crash(on_disk)) == [(2, exact_week())]
}

test "a damaged backup costs nothing that's stored, and is made afresh" {
  tab = open_with(week_of(8, picks: [0]))
  tab.store_file(file_key, "damaged")
  tab.reload()
  expect tab.is_visible("Carry on with Tuesday") and not warns_of_storage(tab)
  tab.close()
  expect saved_week(open_after_crash(Map())) == week_of(8, picks: [0])
}

test "a visit with no room for the stamp doesn't later undo what an older page has saved" {
  tab = open_blank_tab()
  tab.store(:local, "week", json.encode(week_of(8, picks: [0])))
  leave_room(tab, 0)
  tab.visit("/")
  wait(5s)
  tab.close()

  again = open_blank_tab()
  again.store(:local, "filler", none)
  again.store(:local, "week", json.encode(week_of(20, picks: [0])))
  again.visit("/")
  wait(5s)
  expect again.is_visible("Carry on with Thursday") and not warns_of_storage(again)
}

test "a crash puts back a damaged save that was set aside, but nothing of another page's" {
  tab = open_blank_tab()
  tab.store(:local, "week", "damaged")
  tab.store(:local, "other", "another page's")
  tab.visit("/")
  _ = play_next_glimpse(tab)
  wait(5s)
  tab.close()

  again = open_after_crash(Map())
  expect again.is_visible("Carry on with Monday")
  expect again.stored(:local, "week.unread") == "damaged" and again.stored(:local, "other") is none
  again.click("Start a new week")
  expect again.is_visible("This erases your 1 answer.")
}
