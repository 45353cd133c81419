// What the diary's newest weeks add up to, all together and by the size of the crowd.
import ./answer { Answer }
import ./breakdown { Breakdown }
import ./diary { Diary, Entry }
import ./week { Evening, glimpses_per_evening }

pub const max_weeks = 10

// Some evenings in a row, from the first to the last.
pub data Span { first: Evening, last: Evening } where Int(first) <= Int(last)

pub data Row { span: Span, found: Breakdown }

pub type Summary {
  pub readonly week_count: Int,
  pub readonly rows: List<Row>,
  pub readonly pooled: Breakdown,
}
  claim @rows.size >= 2

pub fn summarize(weeks: Diary) -> Summary? {
  claim (result is none) == weeks.entries.is_empty()
  claim if result is some(summary) {
    count = min(weeks.entries.size, 10)
    summary.week_count == count
      and summary.pooled.fit.chances.size == 42 * count
      and summary.rows.size == if count == 1 { 2 } else if count < 4 { 3 } else { 7 }
      and every row in summary.rows {
        row.found.fit.chances.size == 6 * count * (Int(row.span.last) - Int(row.span.first) + 1)
      }
  }

  // Every estimate is of the newest ten weeks, or of all if there are fewer.
  claim before estimate(entries, _) { entries == weeks.entries[..min(weeks.entries.size, 10)] }

  newest = weeks.entries[..min(weeks.entries.size, max_weeks)]
  if newest.is_empty() { return none }
  Summary {
    week_count: newest.size,
    rows: spans_for(newest.size).map(span => Row { span, found: estimate(newest, span) }),
    pooled: estimate(newest, Span { first: :monday, last: :sunday }),
  }
}

// Each row needs 24 answers, so the rows get finer as weeks add up.
fn spans_for(week_count: Int) -> List<Span> {
  match week_count {
    1 => [Span { first: :monday, last: :thursday }, Span { first: :thursday, last: :sunday }]
    2 | 3 => [
      Span { first: :monday, last: :tuesday },
      Span { first: :wednesday, last: :friday },
      Span { first: :saturday, last: :sunday },
    ]
    else => Evening.all.map(evening => Span { first: evening, last: evening })
  }
}

fn estimate(entries: [Entry], span: Span) -> Breakdown {
  proved require entries.size * 6 * (Int(span.last) - Int(span.first) + 1) >= 24
  claim before breakdown.of(answers) { last answers_in(entries, span) returned answers }

  breakdown.of(answers_in(entries, span)) else panic("every span has enough answers")
}

fn answers_in(entries: [Entry], span: Span) -> List<Answer> {
  // Each week gives each of the span's answers once, and no others.
  claim result
    == entries.flat_map(entry => entry.week.answers[6 * Int(span.first)..6 * Int(span.last) + 6])
  claim result.size == entries.size * 6 * (Int(span.last) - Int(span.first) + 1)

  (from, to) = (Int(span.first) * glimpses_per_evening, (Int(span.last) + 1) * glimpses_per_evening)
  var answers = List<Answer>()
  for entry in entries { answers.extend(entry.week.answers[from..to]) }
  answers
}

pub fn Summary.shows_cost(self) -> Bool {
  (few, many) = (@rows[0].found, @rows[@rows.size - 1].found)
  many.percent.blur < few.range(:blur).low and few.percent.blur > many.range(:blur).high
}
