// Another way to flick, for fine adjustments and for the keyboard.
import ./hand
import ./rules/flick { Flick }

pub view Sliders() {
  live tap = hand.setting

  <form aria-label="Aim with sliders" on.submit={hand.flick_as_set()}>
    <Slider
      label="Place"
      least={0}
      most={100}
      amount={@tap.place}
      unit="%"
      on.slide={hand.dial(Flick { ..@tap, place: value })}
    />
    <Slider
      label="Angle"
      least={-180}
      most={180}
      amount={@tap.angle}
      unit="°"
      on.slide={hand.dial(Flick { ..@tap, angle: value })}
    />
    <Slider
      label="Strength"
      least={1}
      most={100}
      amount={@tap.strength}
      unit="%"
      on.slide={hand.dial(Flick { ..@tap, strength: value })}
    />

    // A button that was really disabled would lose the keyboard's focus at every flick.
    <button class="primary" aria-disabled={not hand.can_aim}>"Flick"</button>
  </form>
}

view Slider(label: Str, least: Int, most: Int, amount: Int, unit: Str, on.slide: Int) {
  <label>
    <span>{label}</span>
    <input
      type="range"
      aria-label={label}
      min={least}
      max={most}
      value={amount}
      on.input={on.slide(value)}
    />
    <span class="amount">"{amount}{unit}"</span>
  </label>
}
