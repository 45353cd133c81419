// How far through the week the player is.
import ./week { Evening, Week }

pub view Progress(played: Week, current: Evening) {
  <ol class="week" aria-label="The week so far">
    for evening in Evening.all {
      done = played.answers_on(evening).size
      <li aria-current={if evening == current { "step" } else { "false" }}>
        {evening.short_title()}
        <span class="pips" role="img" aria-label="{done} of {week.glimpses_per_evening} answered">
          for glimpse in 0..week.glimpses_per_evening { <i class.done={glimpse < done}></i> }
        </span>
      </li>
    }
  </ol>
}
