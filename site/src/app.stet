import ./game
import ./play { Play }
import ./welcome { Welcome }

view Page() {
  <main>
    match game.phase {
      :welcome => <Welcome/>
      else => <Play evening={:monday}/>
    }
  </main>
}
