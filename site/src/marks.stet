// What's drawn on a wheel to show where an answer landed.
import ./answer { Answer }
import ./dial
import ./hue { Hue }

// A little window at each of the scene's colors, and an arc as long as the miss.
pub view Marks(given: Answer) {
  <path class="miss" d={dial.arc(given.truth(), given.error())}/>
  for other in given.question.neighbors() key other.room {
    <Mark shade={other.hue} class="neighbor" class.lookalike={given.lookalike() == other}/>
  }
  <Mark shade={given.truth()} class="target"/>
}

// Says what a wheel's Marks are.
pub view MarksKey(given: Answer) {
  <p class="marks-key muted">
    "The little squares are the scene's colors. The outlined one was asked about."
    if given.lookalike() is not none { " The dashed one is like your pick." }
  </p>
}

view Mark(shade: Hue, ...rect) {
  <rect
    transform="rotate({shade})"
    x="-8"
    y={3.0 - dial.reach}
    width="16"
    height="16"
    rx="2"
    fill="{hue.color(shade)}"
    ...
  />
}
