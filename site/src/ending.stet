// The last screen, which lights the building as the player's memory keeps it.
import ./building { Building, FloorNames }
import ./causes { Cause }
import ./facade { Pane }
import ./ledger { Shares }
import ./new_week { NewWeekButton }
import ./portrait { Portrait }
import ./stage { Stage }

pub view Ending(kept: Portrait) {
  var shows_truth = false

  live panes =
    kept.rooms.map(room => if @shows_truth { Pane.lit(room.answer.truth()) } else { room.pane() })
  live tally = Cause.all.map(cause => "{kept.count(cause)} {cause.room_word}").join(", ")

  <Stage>
    view picture() {
      <Building
        panes={@panes}
        class="dawning"
        role="group"
        aria-label="Your answers, a floor to an evening"
      >
        <FloorNames/>
      </Building>
    }
    <div>
      <h2 tabindex="-1" autofocus>"The building you remember"</h2>
      <p class="tally muted">"Each room is one of your answers: {@tally}."</p>
    </div>
    <div class="segmented" role="group" aria-label="Light the building">
      <button aria-pressed={not @shows_truth} on.click={@shows_truth = false}>
        "As you kept it"
      </button>
      <button aria-pressed={@shows_truth} on.click={@shows_truth = true}>"As it was"</button>
    </div>
    <Shares found={kept.breakdown}/>
    <footer><NewWeekButton/></footer>
  </Stage>
}
