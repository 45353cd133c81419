import test_tabs { BrowserTab, css }

import ./helpers { exact_week, fading_week, swapping_week, week_of }
import ./screen_helpers { all_together, crowd_rows, listed_weeks, shares_in }
import ./storage_helpers { open_after, store_answers }
import ./week { Week }

with test_tabs

const cost = "The crowd seems to cost you windows"
const no_cost = "No clear cost from the crowd"

fn diary_of(weeks: [Week]) -> BrowserTab {
  tab = open_after(weeks)
  tab.click("My diary")
  tab
}

test "one week has two rows, which share Thursday" {
  tab = diary_of([fading_week()])
  expect crowd_rows(tab) == [
    "Mon–Thu (2 to 5 residents, 24 answers): 100/0/0",
    "Thu–Sun (5 to 8 residents, 24 answers): 29/2/69",
  ]
  expect tab.texts(css(".crowds .figures > :first-child .range"))
    == ["likely 95–100%", "likely 15–45%"]
  expect tab.count(css(".crowds .range")) == 6
  expect tab.attribute(css(".crowds > :last-child .bar .cause-guess"), "style")?.contains("69%")
    == true
  expect tab.texts(css(".verdict")) == [cost] and all_together(tab) == "1 week, 42 answers: 60/0/40"
  expect tab.has_text(css(".note"), "Thursday is in both rows")
  expect tab.has_text(css(".note"), "Borrowing and guessing are hard to tell apart in a crowd.")
}

test "a week that gets better with the crowd shows no cost" {
  tab = diary_of([swapping_week()])
  expect shares_in(tab, ".crowds strong") == "50/49/1/97/2/1"
  expect tab.texts(css(".verdict")) == [no_cost]
}

test "two weeks have three rows" {
  tab = diary_of([fading_week(), swapping_week()])
  expect crowd_rows(tab) == [
    "Mon–Tue (2 to 3 residents, 24 answers): 75/24/1",
    "Wed–Fri (4 to 6 residents, 36 answers): 59/19/22",
    "Sat–Sun (7 to 8 residents, 24 answers): 32/17/51",
  ]
  expect all_together(tab) == "2 weeks, 84 answers: 55/21/24"
  expect tab.is_visible("The right color, give or take 10°")
  expect not tab.has_text(css(".note"), "Thursday")
}

test "four weeks have a row for each evening, and an unfinished one doesn't count" {
  (f, s) = (fading_week(), swapping_week())
  tab = diary_of([f, s, f, f, week_of(30, picks: [180])])
  rows = crowd_rows(tab)
  expect rows.size == 7 and rows.all(row => row.contains(" 24 answers"))
  expect [0, 3, 4, 6].map(i => rows[i]) == [
    "Monday (2 residents, 24 answers): 87/12/1",
    "Thursday (5 residents, 24 answers): 87/10/3",
    "Friday (6 residents, 24 answers): 17/7/76",
    "Sunday (8 residents, 24 answers): 17/14/69",
  ]
  expect all_together(tab) == "4 weeks, 168 answers: 56/3/41"
}

test "only the newest ten weeks count, and older ones still open" {
  set_time_limit(120s)
  tab = diary_of([fading_week()] + List.filled(9, exact_week()))
  expect all_together(tab) == "10 weeks, 420 answers: 96/0/4"
  expect tab.is_visible("The right color, give or take 4°")
  expect crowd_rows(tab)[6] == "Sunday (8 residents, 60 answers): 91/0/9"
  expect tab.count(css(".limit")) == 0

  for button in ["Back", "Start a new week"] { tab.click(button) }
  store_answers(tab, exact_week())
  tab.click("My diary")
  expect listed_weeks(tab).size == 11
  expect tab.is_visible("By crowd and All together use the newest ten of your 11 weeks.")
  expect all_together(tab) == "10 weeks, 420 answers: 100/0/0"
  expect crowd_rows(tab).count(row => row.ends_with("60 answers): 100/0/0")) == 7
  expect tab.texts(css(".verdict")) == [no_cost]
  tab.click("Open Week 1")
  expect shares_in(tab, ".shares strong") == "60/0/40"
}

test "the ending points to the diary" {
  tab = open_after([fading_week()])
  expect tab.has_text(css(".pointer"), "Your diary shows what the crowd did to your memory.")
}

test "the chart says that its rows get finer, until there's one for each evening" {
  (weeks, says_so) = each((1, true), (3, true), (4, false))
  tab = diary_of(List.filled(weeks, exact_week()))
  expect tab.has_text(css(".note"), "The rows get finer as weeks add up.") == says_so
}
