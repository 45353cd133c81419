// What the page says about one answer, as soon as it's given.
import ./answer { Answer }
import ./swatch { Swatch }

table praise(miss: Int) -> Str {
  0..=5   => "Spot on"
  6..=15  => "Very close"
  16..=30 => "Close"
  31..=60 => "Some way off"
  else    => "Far off"
}

// This only says where the pick landed. One answer is too little to say why.
pub view Feedback(given: Answer) {
  <h2>
    if given.lookalike() is none { {praise(given.miss())} } else { "That's like another window" }
  </h2>
  <Comparison given={given}/>
}

pub view Comparison(given: Answer) {
  <p class="comparison">
    <span class="truth">"It was " <Swatch shade={given.truth()}/></span>
    " "
    <span class="pick">"You said " <Swatch shade={given.picked}/></span>
    " "
    <strong>"{given.miss()}° apart"</strong>
  </p>
}
