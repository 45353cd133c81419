// The pause after an evening, which looks back on its answers.
import ./answer
import ./building { Building, FloorNames }
import ./facade
import ./game
import ./ledger { Ledger }
import ./new_week { NewWeekButton }
import ./notice { StorageNotice }
import ./progress { Progress }
import ./scene { Light }
import ./stage { Stage }
import ./swatch { Swatch }
import ./week { Evening, Week }

pub view Nightfall(played: Week, tomorrow: Evening) {
  live evening = played.latest_evening()
  live tonight = played.answers_on(@evening)
  live picks =
    List.filled_by(played.answers.size, room => Light { room, hue: played.answers[room].picked })

  <Stage class="snug">
    view picture() {
      <Building
        panes={facade.lit_by(@picks)}
        role="img"
        aria-label="The colors you've picked, a floor to an evening"
      >
        <FloorNames/>
      </Building>
    }
    <Progress played={played} current={@evening}/>
    <div>
      <h2>"That was {@evening.title}"</h2>
      <p class="summary muted">
        "With {@evening.crowd} residents home, you were {answer.average_miss(@tonight)}° off on average. "
        "Your six picks now light floor {Int(@evening) + 1}."
      </p>
    </div>
    <ol class="pairs">
      <li aria-hidden="true"><span>"It was"</span><span>"You said"</span></li>
      for i, given in @tonight key i {
        <li class="pair">
          <Swatch shade={given.truth()}/>
          <Swatch shade={given.picked}/>
          "{given.miss()}°"
        </li>
      }
    </ol>
    <Ledger answers={played.answers}/>
    <StorageNotice/>
    <button class="primary" autofocus on.click={game.begin()}>"On to {tomorrow.title}"</button>
    <NewWeekButton/>
  </Stage>
}
