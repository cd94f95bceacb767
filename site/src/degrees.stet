// A net rotation, with an arrow for the way that it went. A screen reader gets the word instead.
import icons { Icon }
import ./words

pub view Degrees(rotation: Int) {
  if words.way(rotation) is some(way) {
    "{words.degrees(rotation)}° "
    <span class="way" title={way}>
      <Icon name={if rotation > 0 { icons.rotate_cw } else { icons.rotate_ccw }}/>
      <span class="sr-only">{way}</span>
    </span>
  } else {
    "0°"
  }
}
