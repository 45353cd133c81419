// Choosing a room of the final picture, and the story of its answer.
import ./answer { Answer }
import ./building { Lookalike, Outline, WindowFrame }
import ./causes { Cause }
import ./facade
import ./feedback { Comparison }
import ./hue
import ./keys
import ./ledger { Key }
import ./marks { Marks, MarksKey }
import ./portrait { Keepsake }
import ./scene { Room }
import ./week
import ./wheel { Knob, Wheel }

// For the building: a button over each window. Tab stops at one, and the arrows reach the rest.
pub view Doors(rooms: [Keepsake], current: Room, on.visit: Room) {
  fn use_key(event: KeyEvent, room: Room) {
    if keys.is_browser_shortcut(event) { return }
    next = match event.key {
      "ArrowLeft" => facade.next_door(room, across: -1)
      "ArrowRight" => facade.next_door(room, across: 1)
      "ArrowUp" => facade.next_door(room, up: 1)
      "ArrowDown" => facade.next_door(room, up: -1)
      "Enter" | " " => room
      else => return
    }

    event.prevent_default()
    on.visit(next)
    Window.focus("door-{next}")
  }

  <g>
    for room, keepsake in rooms key room {
      <WindowFrame
        id="door-{room}"
        class="door"
        transform={facade.place(room)}
        role="button"
        tabindex={if room == current { 0 } else { -1 }}
        aria-label={title(room, keepsake)}
        on.click={on.visit(room)}
        on.keydown={use_key(event, room)}
      />
    }
  </g>
}

fn title(room: Room, keepsake: Keepsake) -> Text {
  "{week.evening_of(room).title}, glimpse {facade.column_of(room) + 1}: {keepsake.fate().room_word}"
}

pub view Visit(room: Room, keepsake: Keepsake) {
  <h3>{title(room, keepsake)}</h3>
  <div class="replay">
    <SmallBuilding given={keepsake.answer}/>
    <Wheel turn={0} role="img" aria-label="Your pick, and the scene's colors">
      <Marks given={keepsake.answer}/>
      <Knob shade={keepsake.answer.picked}/>
    </Wheel>
  </div>
  <MarksKey given={keepsake.answer}/>
  <Comparison given={keepsake.answer}/>
  <ul class="chances" aria-label="The chance of each cause">
    for cause in Cause.all {
      <li><Key cause={cause}/> "{keepsake.chances.of(cause)}% {cause.title.lower_ascii()}"</li>
    }
  </ul>
  <p class="story muted">{story(keepsake)}</p>
}

// The scene as it was lit.
view SmallBuilding(given: Answer) {
  live panes = facade.lit_by(given.question.scene.lights)

  <svg
    class="small-building"
    viewBox={facade.rooms_view_box}
    role="img"
    aria-label="The windows that were lit"
  >
    for room, pane in @panes key room {
      if pane is :lit(shade) {
        <rect
          class="was-lit"
          transform={facade.place(room)}
          width={facade.pane_width}
          height={facade.pane_height}
          fill="{hue.color(shade)}"
        />
      } else {
        <rect
          class="was-dark"
          transform={facade.place(room)}
          width={facade.pane_width}
          height={facade.pane_height}
        />
      }
    }
    <Outline room={given.question.target().room}/>
    if given.lookalike() is some(other) { <Lookalike room={other.room}/> }
  </svg>
}

fn story(keepsake: Keepsake) -> Text {
  if keepsake.is_doubtful() {
    "A doubtful one. {explanation(keepsake)}"
  } else {
    explanation(keepsake)
  }
}

fn explanation(keepsake: Keepsake) -> Text {
  neighbor = keepsake.answer.nearest_neighbor()
  gap = hue.distance(neighbor.hue, keepsake.answer.picked)
  match keepsake.fate() {
    :blur => "You most likely had this very window in mind."
    :swap => "Your pick was {gap}° from the {hue.name(neighbor.hue)} light at {facade.address(neighbor.room)}."
    :guess => "This one is best explained as a guess."
  }
}
