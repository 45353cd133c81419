// The screen on which windows are glimpsed and recalled.
import ./building { Building, Lookalike, Outline }
import ./facade
import ./feedback { Feedback }
import ./game
import ./hue
import ./marks { Marks, MarksKey }
import ./notice { StorageNotice }
import ./progress { Progress }
import ./saving
import ./scene { Light, Room }
import ./stage { Stage }
import ./week { Evening }
import ./wheel { BlankWheel, Knob, Picker, Wheel }

// While the player chooses, the outlined window tries on the color.
live lit_now: List<Light> = match game.phase {
  :lit(dealt) => dealt.lights
  :asking(question, some(pick)) => [Light { room: question.target().room, hue: pick }]
  :revealed(given) => given.question.scene.lights
  else => []
}

live outlined: Room? = match game.phase {
  :asking(question, _) => question.target().room
  :revealed(given) => given.question.target().room
  else => none
}

pub view Play() {
  <Stage class="playing">
    view picture() {
      <Building panes={facade.lit_by(@lit_now)} role="img" aria-label="The apartment block">
        if @outlined is some(room) { <Outline room={room}/> }
        if game.phase is :revealed(given) and given.lookalike() is some(other) {
          <Lookalike room={other.room}/>
        }
      </Building>
    }
    <Progress played={saving.played} current={game.evening}/>
    <div class="words">
      <div class="prompt" role="status"><Prompt evening={game.evening}/></div>
      <div class="caption">
        if saving.is_storage_failing {
          <StorageNotice is_brief={true}/>
        } else if game.phase is :revealed(given) {
          <MarksKey given={given}/>
        }
      </div>
    </div>
    <div class="controls"><Controls/></div>
  </Stage>
}

// The wheel, with the one button that's needed at its hub.
view Controls() {
  match game.phase {
    :ready(_) => {
      <BlankWheel/>
      <button class="primary hub" autofocus on.click={game.glimpse()}>"Look up"</button>
    }
    :asking(_, pick) => {
      <Picker
        turn={game.wheel_turn}
        pick={pick}
        on.pick={game.choose(value)}
        on.confirm={game.confirm()}
      />
      if pick is some(shade) {
        <button
          class="primary hub"
          style.background-color="{hue.color(shade)}"
          on.click={game.confirm()}
        >
          "That's it"
        </button>
      } else {
        <button class="hub" disabled>"Pick a color"</button>
      }
    }
    :revealed(given) => {
      <Wheel turn={game.wheel_turn} role="img" aria-label="Your pick, and the scene's colors">
        <Marks given={given}/><Knob shade={given.picked}/>
      </Wheel>
      <button class="hub" autofocus on.click={game.move_on()}>"Next"</button>
    }
    else => <BlankWheel/>
  }
}

// The words stay the same throughout a glimpse, so that they don't draw the eye from the building.
view Prompt(evening: Evening) {
  match game.phase {
    :ready(was_interrupted) => {
      <h2>"{evening.title} evening"</h2>
      if was_interrupted {
        <p class="hint">"You looked away, so that glimpse won't count."</p>
      } else {
        <p class="hint">"{evening.crowd} residents are home. Their lights won't be on for long."</p>
      }
    }
    :revealed(given) => <Feedback given={given}/>
    :asking(_, _) => {
      <h2>"What color was that window?"</h2>
      <p class="hint">"Pick it from the wheel. If you don't know, guess."</p>
    }
    else => {
      <h2>"Watch the building"</h2>
      <p class="hint">"Hold on to all {evening.crowd} colors."</p>
    }
  }
}
