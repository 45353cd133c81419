// The building under the night sky, and a panel beside or below it. It frames every screen but the
// diary's own, which has no building.

pub view Stage(picture: view(), children: view(), ...div) {
  <div class="sky" ...>
    <div class="stage">
      <div class="picture">picture()</div>
      <div class="panel">children()</div>
    </div>
  </div>
}
