// The screen on which windows are glimpsed and recalled.
import ./building { Building, Outline }
import ./facade
import ./game
import ./progress { Progress }
import ./scene { Light }
import ./stage { Stage }
import ./week { Evening }

live lit_now: List<Light> = match game.phase {
  :lit(dealt) => dealt.lights
  else => []
}

pub view Play(evening: Evening) {
  <Stage>
    view picture() {
      <Building panes={facade.lit_by(@lit_now)} role="img" aria-label="The apartment block">
        if game.phase is :asking(question) { <Outline room={question.target().room}/> }
      </Building>
    }
    <Progress played={game.played} current={evening}/>
    <div class="prompt" role="status"><Prompt evening={evening}/></div>
    if game.phase is :ready(_) {
      <button class="primary" autofocus on.click={game.glimpse()}>"Look up"</button>
    }
  </Stage>
}

// The words stay the same throughout a glimpse, so that they don't draw the eye from the building.
view Prompt(evening: Evening) {
  match game.phase {
    :ready(was_interrupted) => {
      <h2>"{evening.title} evening"</h2>
      if was_interrupted {
        <p>"You looked away, so that glimpse won't count."</p>
      } else {
        <p>"{evening.crowd} residents are home. Their lights won't be on for long."</p>
      }
    }
    :asking(_) => {
      <h2>"What color was that window?"</h2>
      <p>"Pick it from the wheel. If you don't know, guess."</p>
    }
    else => {
      <h2>"Watch the building"</h2>
      <p>"Hold on to all {evening.crowd} colors."</p>
    }
  }
}
