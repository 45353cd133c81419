// The first screen, where the building acts out the game.
import ./building { Building, Outline }
import ./chance
import ./diary_screen { DiaryButton }
import ./facade
import ./game
import ./new_week { NewWeekButton }
import ./notice { Notice, StorageNotice }
import ./saving
import ./stage { Stage }

pub view Welcome() {
  var sample = chance.deal(8)
  var is_lit = true

  task act_out {
    run while not Window.matches_media("(prefers-reduced-motion: reduce)")

    loop {
      await sleep(4s)
      @is_lit = false
      await sleep(1.6s)
      @sample = chance.deal(8)
      @is_lit = true
    }
  }

  <Stage class="welcome">
    view picture() {
      <Building
        panes={facade.lit_by(if @is_lit { @sample.lights } else { [] })}
        role="img"
        aria-label="An apartment block at night, with a few windows lit in different colors"
      >
        if not @is_lit { <Outline room={@sample.lights[0].room}/> }
      </Building>
    }
    <p class="eyebrow">"A memory game in seven evenings"</p>
    <h1>"The Color of " <em>"That"</em> " Window"</h1>
    <ol>
      <li>"A few windows light up, and go dark together."</li>
      <li>"One is outlined. Pick its color from the wheel."</li>
      <li>"Each evening, one more resident comes home."</li>
    </ol>
    <p class="muted">
      "When you miss, was the memory blurred, borrowed from a neighbor, or never there at all? "
      "By Sunday you'll see the building as your memory keeps it."
    </p>
    <StorageNotice/>
    if saving.played.answers.is_empty() {
      if saving.is_save_unreadable {
        <Notice>"Your saved week couldn't be read, so this one starts afresh."</Notice>
      }
      <button class="primary" autofocus on.click={game.begin()}>"Begin on Monday"</button>
      <small class="muted">"It takes about five minutes, and needs full color vision."</small>
    } else {
      <button class="primary" autofocus on.click={game.begin()}>
        "Carry on with {game.evening.title}"
      </button>
      <NewWeekButton/>
    }
    <DiaryButton/>
  </Stage>
}
