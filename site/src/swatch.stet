// A patch of one color, in the shape of a window.
import ./hue { Hue }

pub view Swatch(shade: Hue) {
  <svg class="swatch" viewBox="0 0 20 17" role="img" aria-label={hue.name(shade)}>
    <rect width="20" height="17" rx="2" fill="{hue.color(shade)}"/>
  </svg>
}
