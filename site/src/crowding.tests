import ./diary { Finished, Number }
import ./helpers { Player }

fn summary_of(player: Player, weeks: Int, seed: Int) -> Summary {
  var held = Map<Number, Finished>()
  for number in 1..=weeks { held[number] = player.play(42, seed * 100 + number) }
  summarize(diary.of(Map(), held)) else panic("there's a week")
}

fn hundred_diaries(player: Player, weeks: Int) -> List<Summary> {
  List.filled_by(100, seed => summary_of(player, weeks, seed))
}

fn last_row(summary: Summary) -> Breakdown { summary.rows[summary.rows.size - 1].found }

// README.md gives these measurements. The player never borrows, and guesses 62% of Sunday's
// answers.
test "someone who holds three windows is told of the cost, but some guesses look borrowed" {
  set_time_limit(240s)
  (weeks, costs, borrowed) = each((1, 77, 15), (4, 98, 21))
  diaries = hundred_diaries(Player { blur: 15.0, holds: 3 }, weeks)
  expect diaries.count(summary => summary.shows_cost()) == costs
  expect (diaries.sum(summary => last_row(summary).percent.swap) + 50) / 100 == borrowed
}

test "the crowd only seems to cost when each end's blur is outside the other's range" {
  set_time_limit(240s)
  diaries = hundred_diaries(Player { blur: 15.0, swaps: 0.2, guesses: 0.2 }, weeks: 1)

  // A heavy guesser's last row can have the narrower range, which one of the four outcomes needs.
  guessers = hundred_diaries(Player { blur: 8.0, guesses: 0.7, holds: 3 }, weeks: 1)
  var seen = Set<(Bool, Bool)>()
  for summary in diaries + guessers {
    (first, last) = (summary.rows[0].found, last_row(summary))
    is_last_below = last.percent.blur < first.range(:blur).low
    is_first_above = first.percent.blur > last.range(:blur).high
    expect summary.shows_cost() == (is_last_below and is_first_above)
    seen.add((is_last_below, is_first_above))
  }

  expect seen.size == 4

  // The crowd costs the first player nothing, so each of these is a false alarm.
  expect diaries.count(summary => summary.shows_cost()) == 7
}
