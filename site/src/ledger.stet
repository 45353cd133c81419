// The three shares, or how long it is until there are any.
import ./answer { Answer }
import ./breakdown { Breakdown }
import ./causes { Cause }
import ./mixture

pub view Ledger(answers: [Answer]) {
  live found = breakdown.of(answers)

  <section class="ledger" aria-label="Where your answers came from">
    if @found is some(found) {
      <Shares found={found}/>
    } else {
      <h3>"Blur, borrowing or guessing?"</h3>
      <progress
        aria-label="Answers so far"
        max={mixture.min_answers}
        value={answers.size}
      ></progress>
      <p class="muted">
        "It's too soon to tell. Your errors will be sorted after {mixture.min_answers - answers.size} more answers."
      </p>
    }
  </section>
}

pub view Shares(found: Breakdown) {
  <h3>"Where your {found.fit.chances.size} answers came from"</h3>
  <Bar found={found}/>
  <ul class="shares">
    for cause in Cause.all {
      <li>
        <Key cause={cause}/>
        <b>{cause.title}</b>
        <strong>"{found.percent.of(cause)}%"</strong>
        <small class="gloss">{gloss(cause, found)}</small>
        <small class="range">{likely_range(cause, found)}</small>
      </li>
    }
  </ul>
}

pub view Bar(found: Breakdown) {
  <div class="bar" aria-hidden="true">
    for cause in Cause.all {
      <span class="cause-{cause.name}" style.width="{found.percent.of(cause)}%"></span>
    }
  </div>
}

// A little window that stands for a cause.
pub view Key(cause: Cause) { <i class="key cause-{cause.name}"></i> }

pub fn likely_range(cause: Cause, found: Breakdown) -> Text {
  range = found.range(cause)
  "likely {range.low}–{range.high}%"
}

fn gloss(cause: Cause, found: Breakdown) -> Text {
  match cause {
    :blur if found.percent.blur == 0 => "The right color, a little off"
    :blur => "The right color, give or take {found.blur_degrees()}°"
    :swap => "Another window's color"
    :guess => "No trace of any window"
  }
}
