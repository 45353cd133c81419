// Choosing a room of the final picture, and the story of its answer.
import ./answer { Answer }
import ./building { Lookalike, Outline }
import ./causes { Cause }
import ./facade
import ./feedback { Comparison }
import ./hue
import ./keys
import ./ledger { Key }
import ./marks { Marks, MarksKey }
import ./portrait { Keepsake }
import ./scene { Room }
import ./week
import ./wheel { Knob, Wheel }

// For the building: a button over each window. Tab stops at one, and the arrows reach the rest.
pub view Doors(rooms: [Keepsake], current: Room, on.visit: Room) {
  fn use_key(event: KeyEvent, room: Room) {
    if keys.is_browser_shortcut(event) { return }
    next = match event.key {
      "ArrowLeft" => facade.next_door(room, across: -1)
      "ArrowRight" => facade.next_door(room, across: 1)
      "ArrowUp" => facade.next_door(room, up: 1)
      "ArrowDown" => facade.next_door(room, up: -1)
      "Enter" | " " => room
      else => return
    }

    event.prevent_default()
    on.visit(next)
    Window.focus("door-{next}")
  }

  <g>
    for room, kept in rooms key room {
      <rect
        id="door-{room}"
        class="door"
        transform={facade.place(room)}
        x="-7"
        y="-7"
        width={facade.pane_width + 14}
        height={facade.pane_height + 15}
        rx="6"
        role="button"
        tabindex={if room == current { 0 } else { -1 }}
        aria-label={title(room, kept)}
        on.click={on.visit(room)}
        on.keydown={use_key(event, room)}
      />
    }
  </g>
}

fn title(room: Room, kept: Keepsake) -> Text {
  "{week.evening_of(room).title}, glimpse {facade.column_of(room) + 1}: {kept.fate().room_word}"
}

pub view Visit(room: Room, kept: Keepsake) {
  <h3>{title(room, kept)}</h3>
  <div class="replay">
    <SmallBuilding given={kept.answer}/>
    <Wheel turn={0} role="img" aria-label="Your pick, and the scene's colors">
      <Marks given={kept.answer}/>
      <Knob shade={kept.answer.picked}/>
    </Wheel>
  </div>
  <MarksKey given={kept.answer}/>
  <Comparison given={kept.answer}/>
  <ul class="chances" aria-label="The chance of each cause">
    for cause in Cause.all {
      <li><Key cause={cause}/> "{kept.chances.of(cause)}% {cause.title.lower_ascii()}"</li>
    }
  </ul>
  <p class="story muted">{story(kept)}</p>
}

// The scene as it was lit.
view SmallBuilding(given: Answer) {
  live panes = facade.lit_by(given.question.scene.lights)

  <svg
    class="small-building"
    viewBox="62 84 476 460"
    role="img"
    aria-label="The windows that were lit"
  >
    for room, pane in @panes key room {
      if pane is :lit(shade) {
        <rect
          class="was-lit"
          transform={facade.place(room)}
          width={facade.pane_width}
          height={facade.pane_height}
          fill="{hue.color(shade)}"
        />
      } else {
        <rect
          class="was-dark"
          transform={facade.place(room)}
          width={facade.pane_width}
          height={facade.pane_height}
        />
      }
    }
    <Outline room={given.question.target().room}/>
    if given.lookalike() is some(other) { <Lookalike room={other.room}/> }
  </svg>
}

fn story(kept: Keepsake) -> Text {
  if kept.is_doubtful() { "A doubtful one. {explanation(kept)}" } else { explanation(kept) }
}

fn explanation(kept: Keepsake) -> Text {
  neighbor = kept.answer.nearest_neighbor()
  gap = hue.distance(neighbor.hue, kept.answer.picked)
  match kept.fate() {
    :blur => "You most likely had this very window in mind."
    :swap => "Your pick was {gap}° from the {hue.name(neighbor.hue)} light at {facade.address(neighbor.room)}."
    :guess => "This one is best explained as a guess."
  }
}
