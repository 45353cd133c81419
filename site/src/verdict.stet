// How one answer compares with its scene.
import ./answer { Answer }
import ./dial
import ./facade
import ./hue { Hue }
import ./scene { Room }

table praise(miss: Int) -> Str {
  0..=5   => "Spot on"
  6..=15  => "Very close"
  16..=30 => "Close"
  31..=60 => "Some way off"
  else    => "Far off"
}

// This only says where the pick landed. One answer is too little to say why.
pub view Verdict(given: Answer) {
  <h2>
    if given.lookalike() is none { {praise(given.miss())} } else { "That's like another window" }
  </h2>
  <Comparison given={given}/>
}

pub view Comparison(given: Answer) {
  <p class="comparison">
    <span class="truth">"It was " <Swatch shade={given.truth()}/></span>
    " "
    <span class="pick">"You said " <Swatch shade={given.picked}/></span>
    " "
    <strong>"{given.miss()}° apart"</strong>
  </p>
}

pub view Swatch(shade: Hue) {
  <svg class="swatch" viewBox="0 0 20 17" role="img" aria-label={hue.name(shade)}>
    <rect width="20" height="17" rx="2" fill="{hue.color(shade)}"/>
  </svg>
}

// For a wheel: a little window at each of the scene's colors, and an arc as long as the miss.
pub view Marks(given: Answer) {
  <path class="miss" d={dial.arc(given.truth(), given.error())}/>
  for other in given.question.neighbors() key other.room {
    <Mark shade={other.hue} class="neighbor" class.lookalike={given.lookalike() == other}/>
  }
  <Mark shade={given.truth()} class="target"/>
}

// Says what a wheel's Marks are.
pub view MarksKey(given: Answer) {
  <p class="marks-key muted">
    "The little squares are the scene's colors. The outlined one was asked about."
    if given.lookalike() is not none { " The dashed one is like your pick." }
  </p>
}

view Mark(shade: Hue, ...rect) {
  <rect
    transform="rotate({shade})"
    x="-8"
    y={3.0 - dial.reach}
    width="16"
    height="16"
    rx="2"
    fill="{hue.color(shade)}"
    ...
  />
}

// For the building: a dashed frame round the window that the pick resembles.
pub view Lookalike(room: Room) {
  <rect
    class="lookalike-frame"
    transform={facade.place(room)}
    x="-7"
    y="-7"
    width={facade.pane_width + 14}
    height={facade.pane_height + 15}
    rx="6"
  />
}
