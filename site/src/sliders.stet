// Another way to flick, for fine adjustments and for the keyboard.
import ./game
import ./hand
import ./rules/flick { Flick }

pub view Sliders() {
  live tap = hand.setting

  <form aria-label="Aim with sliders" on.submit={hand.flick_as_set()}>
    <Slider
      label="Place"
      least={0}
      most={100}
      amount={@tap.place}
      unit="%"
      on.slide={hand.dial(Flick { ..@tap, place: value })}
    />
    <Slider
      label="Angle"
      least={-180}
      most={180}
      amount={@tap.angle}
      unit="°"
      on.slide={hand.dial(Flick { ..@tap, angle: value })}
    />
    <Slider
      label="Strength"
      least={1}
      most={100}
      amount={@tap.strength}
      unit="%"
      on.slide={hand.dial(Flick { ..@tap, strength: value })}
    />

    // These are two buttons, so that a double click on Replace can't make a flick as well.
    if game.choice is some(choice) {
      <button class="primary">
        if hand.is_inserting { "Insert" } else { "Replace" }
      </button>
      <Reworking number={choice.at + 1}/>
    } else {
      // A button that was really disabled would lose the keyboard's focus at every flick.
      <button class="primary" aria-disabled={not hand.can_aim}>"Flick"</button>
    }
  </form>
}

view Reworking(number: Int) {
  <div class="reworking" role="group" aria-label="Flick {number}">
    for (label, inserts) in [("Replace {number}", false), ("Insert before", true)] key inserts {
      <label>
        <input
          type="radio"
          name="change"
          checked={hand.is_inserting == inserts}
          on.change={hand.set_inserting(inserts)}
        />
        {label}
      </label>
    }
    <button type="button" on.click={game.change_chosen(:remove)}>"Remove"</button>
    <button type="button" on.click={hand.call_off()}>"Cancel"</button>
  </div>
}

view Slider(label: Str, least: Int, most: Int, amount: Int, unit: Str, on.slide: Int) {
  <label>
    <span>{label}</span>
    <input
      type="range"
      id="slider-{label}"
      aria-label={label}
      min={least}
      max={most}
      value={amount}
      on.input={on.slide(value)}
    />
    <span class="amount">"{amount}{unit}"</span>
  </label>
}
