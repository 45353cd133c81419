// The last screen, which lights the building as the player's memory keeps it.
import widgets/tabs
import widgets/toasts

import ./building { Building, FloorNames, Glazing, Outline }
import ./causes { Cause }
import ./facade { Pane }
import ./ledger { Shares }
import ./method { Method }
import ./misses { Misses }
import ./notice { StorageNotice }
import ./portrait { Portrait }
import ./postcard
import ./scene { Room }
import ./stage { Stage }
import ./visit { Doors, Visit }

table Topic | title: Str {
  shares    | "Shares"
  room      | "Rooms"
  misses    | "Misses"
  method    | "Method"
}

// `children` are the buttons that lead away from it.
pub view Ending(portrait: Portrait, title: Str, children: view()) {
  var shows_truth = false
  var topic = Topic.shares
  var visited: Room = 0

  live panes = portrait.rooms.map(room => if @shows_truth {
    Pane.lit(room.answer.truth())
  } else {
    room.pane()
  })

  fn visit_room(room: Room) {
    @visited = room
    @topic = :room
  }

  <Stage class="snug">
    view picture() {
      <Building
        panes={@panes}
        class="dawning"
        role="group"
        aria-label="Your answers, a floor to an evening"
      >
        <FloorNames/>
        if @topic == :room { <Outline room={@visited}/> }
        <Doors rooms={portrait.rooms} current={@visited} on.visit={visit_room(value)}/>
      </Building>
    }
    <div>
      <h2 tabindex="-1" autofocus>{title}</h2>
      <p class="lead muted">"Each room is an answer. Choose one to see it again."</p>
    </div>
    <StorageNotice/>
    <div>
      <Tally portrait={portrait}/>
      <p class="note muted">
        "Sharp is slight blur, swapped is borrowed, and blank is pure guess. "
        "A sharp room is hazier the further off your pick was. "
        "Counts and shares can differ, since each room shows only its likeliest cause."
      </p>
    </div>
    <div class="segmented" role="group" aria-label="Light the building">
      <button aria-pressed={not @shows_truth} on.click={@shows_truth = false}>
        "As you kept it"
      </button>
      <button aria-pressed={@shows_truth} on.click={@shows_truth = true}>"As it was"</button>
    </div>
    <tabs.Tabs
      id="topics"
      aria-label="Results"
      items={Topic.all}
      selected={@topic}
      on.select={@topic = value}
    >
      view label(item) { {item.title} }
    </tabs.Tabs>
    <tabs.Panel id="topics" class="topic">
      match @topic {
        :shares => {
          <Shares found={portrait.breakdown}/>
          <p class="pointer muted">
            "These pool every evening. Your diary shows what the crowd did to your memory."
          </p>
        }
        :room => <Visit room={@visited} keepsake={portrait.rooms[@visited]}/>
        :misses => <Misses portrait={portrait}/>
        :method => <Method/>
      }
    </tabs.Panel>
    <footer>
      <button class="copy" on.click={copy_result(portrait)}>"Copy my result"</button>
      children()
    </footer>
  </Stage>
}

// How many rooms there are of each kind, which is also the picture's key.
view Tally(portrait: Portrait) {
  <ul class="tally">
    for cause in Cause.all {
      <li>
        <svg viewBox="0 0 {facade.pane_width} {facade.pane_height}" aria-hidden="true">
          <Glazing pane={sample_pane(cause)} room={0}/>
        </svg>
        <span><b>{portrait.count(cause)}</b> " {cause.room_word}"</span>
      </li>
    }
  </ul>
}

table sample_pane(cause: Cause) -> Pane {
  :blur  => :lit(85)
  :swap  => :swapped(own: 85, borrowed: 255)
  :guess => :blank
}

action copy_result(portrait: Portrait) {
  skip if running

  if await Clipboard.write(postcard.write(portrait)) {
    toasts.show("Copied. Paste it to a friend.", kind: :success)
  } else {
    toasts.show("This browser wouldn't copy it.", kind: :error)
  }
}
