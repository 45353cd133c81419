// How the shares are worked out, for a player who wonders.
import ./mixture
import ./scene

pub view Method() {
  <div class="method">
    <p>
      "If you remember a window, your pick lands near its color. If you remember the wrong window, "
      "it lands near another lit color. If you remember nothing, it could land anywhere."
    </p>
    <p>
      "No one answer shows which it was, since a guess can be lucky. So the page waits for "
      "{mixture.min_answers} answers, tries many mixes of the three, and favors those "
      "that explain your picks best. The “likely” ranges show how much doubt is left."
    </p>
    <p>
      "Every lit window is equally likely to be asked about, and a scene's colors are always at "
      "least {scene.min_distance}° apart on the wheel. A window isn't asked about twice running: "
      "the one you've just answered for stays dark in the next glimpse."
    </p>
    <p>
      "An interrupted glimpse doesn't count. So you can skip one, but skipping hard ones flatters "
      "the shares."
    </p>
    <p class="muted">
      "The model is from Bays, Catalao and Husain, " <cite>"Journal of Vision"</cite> ", 2009. "
      "This is a game, and not a test of anyone's health."
    </p>
  </div>
}
