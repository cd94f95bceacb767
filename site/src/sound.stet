// The small noises of a needle on a desk.
import browser
import icons { Icon }
import storage

// A needle that's leaning on a pin loses a little speed at every step, and that makes no noise.
const softest_knock = 25.0

live is_muted = storage.slot("muted", false)

var audio: AudioContext? = none

// A browser allows sound only once a key or a button has been pressed, or a finger has been lifted.
pub fn wake() {
  if @is_muted.value or not window.supports("AudioContext") { return }
  if @audio is none { @audio = AudioContext() }
  resume()
}

action resume() {
  overlap if running

  context = @audio else return
  if context.state != :running {
    await context.resume() catch _ {}
  }
}

pub fn tap() { ring(620.0, volume: 0.14, seconds: 0.06) }

// `speed` is what the needle lost to the pin, in cells a second.
pub fn knock(speed: F64) {
  if speed >= softest_knock {
    ring(2900.0, volume: min(0.16, speed / 1500.0), seconds: 0.22)
  }
}

pub fn chime() {
  for i, frequency in [523.25, 659.25, 783.99] {
    ring(frequency, volume: 0.1, seconds: 0.9, delay: 0.2 + 0.11 * F64(i))
  }
}

fn ring(frequency: F64, volume: F64 = 0.1, seconds: F64 = 0.1, delay: F64 = 0.0) {
  if @is_muted.value { return }
  context = @audio else return
  start = context.current_time + delay
  tone = OscillatorNode(context, frequency: frequency, type: :triangle)
  fade = GainNode(context)
  fade.gain.set_value_at_time(volume, start)
  fade.gain.exponential_ramp_to_value_at_time(0.0005, start + seconds)
  tone.connect(fade)
  fade.connect(context.destination)
  tone.start(start)
  tone.stop(start + seconds)
}

pub view Switch() {
  <button
    class="icon"
    aria-label="Mute"
    data-tip="Mute"
    aria-pressed={@is_muted.value}
    on.click={@is_muted.set(not @is_muted.value)}
  >
    <Icon name={if @is_muted.value { icons.volume_x } else { icons.volume_2 }}/>
  </button>
}
