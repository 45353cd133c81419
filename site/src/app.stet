import ./game
import ./play { Play }
import ./welcome { Welcome }

view Page() {
  // Holding Enter down would otherwise press each button as it appeared.
  <main on.keydown={if event.repeat and event.key == "Enter" { event.prevent_default() }}>
    match game.phase {
      :welcome => <Welcome/>
      else => <Play/>
    }
  </main>
}
