import test_tabs { BrowserTab, css, wait }

import ./breakdown
import ./causes { Cause }
import ./helpers { Player, week_of }
import ./play_helpers { answer_question, start_playing, watch, watch_and_answer }
import ./screen_helpers { fill_of, lights_shown, number_in, paint }
import ./storage_helpers { open_with, saved_week }

with test_tabs

// Gives the last answer of an evening, 10° from the truth.
fn finish_evening(played: Week) -> BrowserTab {
  tab = open_with(played)
  tab.click("Carry on with {played.latest_evening().title}")
  tab.click("Look up")
  watch_and_answer(tab, error: 10)
  expect tab.texts(css("[aria-current=step]")) == [played.latest_evening().short_title()]
  tab.click("Next")
  tab
}

test "an evening ends with its own six answers, and lights a floor with them" {
  tab = finish_evening(week_of(11, picks: [1, 2, 3, 4, 5, 6, 20, 330, 180, 0, 60]))
  expect tab.is_visible("That was Tuesday")
  expect tab.texts(css(".pair")) == ["20°", "30°", "180°", "0°", "60°", "10°"]
  expect tab.texts(css(".summary"))
    == ["With 3 residents home, you were 50° off on average. Your six picks now light floor 2."]
  expect fill_of(tab, ".pair:nth-child(4) svg:nth-child(1) rect") == paint(0)
  expect fill_of(tab, ".pair:nth-child(4) svg:nth-child(2) rect") == paint(180)

  lights = lights_shown(tab)
  expect lights.size == 12 and lights[8] == Light { room: 8, hue: 180 }

  tab.click("On to Wednesday")
  expect tab.has_text(css(".prompt"), "4 residents are home.")
}

test "there's no breakdown after Wednesday" {
  tab = finish_evening(Player {}.play(17, seed: 1))
  expect tab.has_text(css(".ledger"), "Your errors will be sorted after 6 more answers.")
  expect tab.count(css(".shares, .bar")) == 0 and not tab.screen().contains("%")
}

// Neither a percentage nor the name of a cause.
fn has_no_breakdown(tab: BrowserTab) -> Bool {
  words = tab.screen().lower_ascii()
  not words.contains("%") and not Cause.all.any(cause => words.contains(cause.title.lower_ascii()))
}

test "no screen has a breakdown until the 24th answer is in" {
  set_time_limit(120s)
  tab = start_playing()
  for count in 1..=24 {
    expect has_no_breakdown(tab)
    _ = watch(tab)
    expect has_no_breakdown(tab)
    answer_question(tab)
    if count < 24 { expect has_no_breakdown(tab) }
    tab.click("Next")
    if count == 24 or count % 6 != 0 { continue }

    expect has_no_breakdown(tab) and number_in(tab, "progress", "value") == count
    expect tab.has_text(css(".ledger"), "sorted after {24 - count} more answers.")
    tab.click(css("button.primary"))
    wait(1s)
    tab.click("Look up")
  }

  expect not has_no_breakdown(tab)
}

test "from Thursday on the three shares show, are of every answer so far, and add up to 100" {
  count = each(24, 30, 36)
  tab = finish_evening(Player { swaps: 0.3, guesses: 0.2, blur: 12.0 }.play(count - 1, seed: 3))
  found = breakdown.of(saved_week(tab).answers) else panic("there are enough answers")

  expect tab.is_visible("Where your {count} answers came from")
  expect tab.texts(css(".shares b")) == ["Slight blur", "Borrowed", "Pure guess"]
  shown = tab.texts(css(".shares strong")).filter_map(text => text.replace("%", "").to_int())
  expect shown == [found.percent.blur, found.percent.swap, found.percent.guess]
    and shown.sum() == 100
  expect tab.texts(css(".gloss"))[0] == "The right color, give or take {found.blur_degrees()}°"
  for i, cause in Cause.all {
    expect tab.texts(css(".range"))[i]
      == "likely {found.range(cause).low}–{found.range(cause).high}%"
    style = tab.attribute(css(".bar .cause-{cause.name}"), "style") else ""
    expect style.contains("width: {shown[i]}%")
  }
}
