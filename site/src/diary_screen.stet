// The diary, which is laid over the game, and leaves the week in progress as it is.
import widgets/dialog
import widgets/toasts

import ./crowd_chart { CrowdChart }
import ./crowding { Summary }
import ./diary { Number }
import ./ending { Ending }
import ./ledger { Shares }
import ./notice { Notice, StorageNotice }
import ./saving
import ./week_list { WeekList }

pub var is_open = false

pub view DiaryButton() {
  if not saving.finished_weeks.is_empty() {
    <button class="quiet" on.click={@is_open = true}>"My diary"</button>
  }
}

pub view DiaryScreen() {
  var opened: Number? = none

  // The focus goes back to this week's button.
  var last_opened: Number? = none

  // These are kept here, so that they aren't worked out again after a look at one week.
  live summary = crowding.summarize(saving.finished_weeks)
  live pictures = saving.finished_weeks.pictures()

  fn open(number: Number) {
    @opened = number
    Window.scroll("html", 0, 0)
  }

  if @pictures.first_where(picture => picture.number == @opened) is some(picture) {
    <Ending key={picture.number} portrait={picture.portrait} title="Week {picture.number}">
      <button class="quiet" on.click={@last_opened = @opened.take()}>"Back to my diary"</button>
    </Ending>
  } else {
    <div class="diary">
      <header>
        <button class="quiet" on.click={@is_open = false}>"Back"</button>
        <h1 tabindex="-1" autofocus={@last_opened is none}>"My diary"</h1>
      </header>
      <StorageNotice/>
      match saving.finished_weeks.damaged_count {
        0 => {}
        1 => <Notice>"A week couldn't be read. It's been set aside, and doesn't count."</Notice>
        count => {
          <Notice>
            "{count} weeks couldn't be read. They've been set aside, and don't count."
          </Notice>
        }
      }
      if @summary is some(summary) { <Totals summary={summary} listed={@pictures.size}/> }
      <section class="weeks" aria-labelledby="my-weeks">
        <h2 id="my-weeks">"My weeks"</h2>
        <WeekList
          pictures={@pictures}
          focused={@last_opened}
          on.open={open(value)}
          on.erase={ask_to_erase(value)}
        />
      </section>
    </div>
  }
}

view Totals(summary: Summary, listed: Int) {
  if listed > summary.week_count {
    <p class="limit muted">
      "By crowd and All together use the newest ten of your {listed} weeks."
    </p>
  }
  <section class="by-crowd" aria-labelledby="by-crowd">
    <h2 id="by-crowd">"By crowd"</h2>
    <CrowdChart summary={summary}/>
  </section>
  <section class="together" aria-labelledby="together">
    <h2 id="together">"All together"</h2>
    <p class="count muted">
      "{summary.week_count.with_noun("week", "weeks")}, {summary.pooled.fit.chances.size} answers"
    </p>
    <Shares found={summary.pooled}/>
  </section>
}

action ask_to_erase(number: Number) {
  skip if running

  if not await agrees_to_erase(number) { return }
  is_just_finished = saving.week_number == number
  if not saving.erase_week(number) {
    toasts.show("Week {number} couldn't be erased, since storage is full.", kind: :error)
  } else if is_just_finished {
    @is_open = false
  }
}

pub fn agrees_to_erase(number: Number) -> Bool {
  claim if result {
    any dialog.confirm(title) returned true { title == "Erase Week {number}?" }
  }

  detail = "Its 42 answers leave your diary for good."
  await dialog.confirm("Erase Week {number}?", detail, accept: "Erase it", is_destructive: true)
}
