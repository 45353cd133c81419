// The frame of every screen: the building under the night sky, and a panel beside or below it.

pub view Stage(picture: view(), children: view(), ...div) {
  <div class="sky" ...>
    <div class="stage">
      <div class="picture">picture()</div>
      <div class="panel">children()</div>
    </div>
  </div>
}
