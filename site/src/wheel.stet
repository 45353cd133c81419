// The color wheel.
import ./dial
import ./hue { Hue }
import ./keys

const view_box = "{-dial.reach} {-dial.reach} {2.0 * dial.reach} {2.0 * dial.reach}"

// `turn` is the angle at which hue 0 is drawn. `children` are drawn on the ring, and turn with it.
pub view Wheel(turn: Hue, children: view(), ...svg) {
  <svg class="wheel" viewBox={view_box} ...>
    <g class="ring" transform="rotate({turn})">
      for shade in 0..360 by 2 { <path d={dial.slice(shade)} fill="{hue.color(shade)}"/> }
      children()
    </g>
  </svg>
}

// The wheel's place while there's nothing to pick. It has no colors to muddle the scene's with.
pub view BlankWheel() {
  <svg class="wheel" viewBox={view_box} aria-hidden="true">
    <circle
      class="track"
      r={dial.middle_radius}
      stroke-width={dial.outer_radius - dial.inner_radius}
    />
  </svg>
}

pub view Knob(shade: Hue) {
  <circle
    class="knob"
    transform="rotate({shade})"
    cy={-dial.middle_radius}
    r="17"
    fill="{hue.color(shade)}"
  />
}

// A wheel to pick from, by the pointer or the arrow keys. Enter or Space confirms the pick.
pub view Picker(turn: Hue, pick: Hue?, on.pick: Hue, on.confirm) {
  // The pointers that pressed the ring, and are still down.
  var dragging = Set<Int>()

  fn press(event: PointerEvent) {
    (x, y) = position_of(event)
    if event.button != 0 or not dial.is_on_ring(x, y) { return }
    @dragging.add(event.id)
    drag(event)
  }

  fn drag(event: PointerEvent) {
    if not @dragging.has(event.id) { return }
    (x, y) = position_of(event)
    on.pick(hue.turn(dial.angle_at(x, y), -turn))
  }

  fn use_key(event: KeyEvent) {
    if keys.is_browser_shortcut(event) { return }

    // The first arrow starts at the top, which is a different hue each time.
    from = pick else hue.turn(0, -turn)
    step = if event.shift { 1 } else { 6 }
    match event.key {
      "ArrowRight" | "ArrowUp" => on.pick(hue.turn(from, step))
      "ArrowLeft" | "ArrowDown" => on.pick(hue.turn(from, -step))
      "Enter" | " " => if not event.repeat { on.confirm() }
      else => return
    }

    event.prevent_default()
  }

  <Wheel
    turn={turn}
    class="picker"
    role="slider"
    tabindex="0"
    autofocus
    aria-label="Color wheel"
    aria-valuemin="0"
    aria-valuemax="359"
    aria-valuenow={pick else 0}
    aria-valuetext={pick.map(shade => "{hue.name(shade)}, {shade}°") else "No color yet"}
    on.pointerdown={press(event)}
    on.pointermove={drag(event)}
    on.pointerup={_ = @dragging.swap_remove(event.id)}
    on.pointercancel={_ = @dragging.swap_remove(event.id)}
    on.keydown={use_key(event)}
  >
    if pick is some(shade) { <Knob shade={shade}/> }
  </Wheel>
}

fn position_of(event: PointerEvent) -> (F64, F64) {
  (across, down) = (event.x / event.width, event.y / event.height)
  ((2.0 * across - 1.0) * dial.reach, (2.0 * down - 1.0) * dial.reach)
}
