// The diary's main picture, with a bar of shares for each size of crowd.
import ./causes { Cause }
import ./crowding { Row, Span, Summary }
import ./ledger { Bar, Key, likely_range }

pub view CrowdChart(summary: Summary) {
  <p class="verdict">
    if summary.shows_cost() {
      "The crowd seems to cost you windows"
    } else {
      "No clear cost from the crowd"
    }
  </p>
  <ol class="crowds">
    for row in summary.rows key row.span.first { <CrowdRow row={row}/> }
  </ol>
  <p class="note muted">
    if summary.week_count == 1 { "Thursday is in both rows, since each needs 24 answers. " }
    if summary.rows.size < 7 { "The rows get finer as weeks add up. " }
    "Borrowing and guessing are hard to tell apart in a crowd."
  </p>
}

view CrowdRow(row: Row) {
  <li>
    <div class="about">
      <h3>{evenings(row.span)}</h3>
      <small class="muted">
        <span>"{residents(row.span)} residents,"</span>
        " "
        <span>"{row.found.fit.chances.size} answers"</span>
      </small>
    </div>
    <Bar found={row.found}/>
    <ul class="figures">
      for cause in Cause.all {
        <li>
          <Key cause={cause}/>
          <strong>"{row.found.percent.of(cause)}%"</strong>
          <span>{cause.title.lower_ascii()}</span>
          <small class="range">{likely_range(cause, row.found)}</small>
        </li>
      }
    </ul>
  </li>
}

fn evenings(span: Span) -> Text {
  if span.first == span.last { return span.first.title }
  "{span.first.short_title()}–{span.last.short_title()}"
}

fn residents(span: Span) -> Text {
  if span.first == span.last { return "{span.first.crowd}" }
  "{span.first.crowd} to {span.last.crowd}"
}
