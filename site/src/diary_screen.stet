// The diary, which is laid over the game, and leaves the week in progress as it is.
import ./diary { Number }
import ./ending { Ending }
import ./game
import ./week_list { WeekList }

pub var is_open = false

pub view DiaryButton() {
  if not game.finished_weeks.is_empty() {
    <button class="quiet" on.click={@is_open = true}>"My diary"</button>
  }
}

pub view DiaryScreen() {
  var opened: Number? = none

  // The focus goes back to this week's button.
  var last_opened: Number? = none

  // This is kept here, so that it isn't worked out again after a look at one week.
  live pictures = game.finished_weeks.pictures()

  if @pictures.first_where(picture => picture.number == @opened) is some(picture) {
    <Ending key={picture.number} kept={picture.kept} title="Week {picture.number}">
      <button class="quiet" on.click={@last_opened = @opened.take()}>"Back to my diary"</button>
    </Ending>
  } else {
    <div class="diary">
      <header>
        <button class="quiet" on.click={@is_open = false}>"Back"</button>
        <h1 tabindex="-1" autofocus={@last_opened is none}>"My diary"</h1>
      </header>
      <section class="weeks" aria-labelledby="my-weeks">
        <h2 id="my-weeks">"My weeks"</h2>
        <WeekList pictures={@pictures} focused={@last_opened} on.open={@opened = value}/>
      </section>
    </div>
  }
}
