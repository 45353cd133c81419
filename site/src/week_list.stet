// The diary's weeks, each with a small picture of its building.
import ./causes { Cause }
import ./diary { Number, Picture }
import ./facade { pane_height, pane_width }
import ./hue
import ./ledger { Key }
import ./portrait { Portrait }

pub view WeekList(pictures: [Picture], focused: Number?, on.open: Number, on.erase: Number) {
  if pictures.is_empty() { <p class="muted">"Finish a week, and it'll be here."</p> }
  <ul class="cards" tabindex="-1">
    for picture in pictures {
      <li data-week={picture.number}>
        <Miniature portrait={picture.portrait}/>
        <h3>"Week {picture.number}"</h3>
        <ul class="figures">
          for cause in Cause.all {
            <li>
              <Key cause={cause}/>
              <span>
                <b>"{picture.portrait.breakdown.percent.of(cause)}%"</b>
                " {cause.title.lower_ascii()}"
              </span>
            </li>
          }
        </ul>
        <footer>
          <button
            class="primary open"
            aria-label="Open Week {picture.number}"
            autofocus={picture.number == focused}
            on.click={on.open(picture.number)}
          >
            "Open"
          </button>
          <button
            class="ghost erase"
            aria-label="Erase Week {picture.number}"
            on.click={on.erase(picture.number)}
          >
            "Erase"
          </button>
        </footer>
      </li>
    }
  </ul>
}

// It has no glow or haze, since a long diary would need thousands of filters.
view Miniature(portrait: Portrait) {
  <svg class="miniature" viewBox={facade.rooms_view_box} aria-hidden="true">
    for room, keepsake in portrait.rooms key room {
      (x, y) = (facade.left_of(room), facade.top_of(room))
      pane = "M{x} {y}h{pane_width}v{pane_height}H{x}Z"
      match keepsake.pane() {
        :lit(shade) | :sharp(shade, _) => <path class="sharp" d={pane} fill="{hue.color(shade)}"/>
        :swapped(own, borrowed) => {
          corner = "M{x + pane_width} {y + 10}V{y + pane_height}h-36Z"
          <path class="swapped" d={pane} fill="{hue.color(borrowed)}"/>
          <path class="corner" d={corner} fill="{hue.color(own)}"/>
        }
        :blank | :dark => <path class="blank" d={pane}/>
      }
    }
  </svg>
}
