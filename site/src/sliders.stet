// Another way to flick, for fine adjustments and for the keyboard.
import ./game
import ./hand
import ./reworking
import ./rules/flick { Flick }

pub view Sliders() {
  <form aria-label="Aim with sliders" on.submit={hand.flick_as_aimed()}>
    <Slider
      label="Place"
      least={0}
      most={100}
      amount={hand.aim.place}
      unit="%"
      on.slide={hand.dial(Flick { ..hand.aim, place: value })}
    />
    <Slider
      label="Angle"
      least={-180}
      most={180}
      amount={hand.aim.angle}
      unit="°"
      on.slide={hand.dial(Flick { ..hand.aim, angle: value })}
    />
    <Slider
      label="Strength"
      least={1}
      most={100}
      amount={hand.aim.strength}
      unit="%"
      on.slide={hand.dial(Flick { ..hand.aim, strength: value })}
    />

    // These are two buttons, so that a double click on Replace can't make a flick as well.
    if reworking.choice is some(choice) {
      <button class="primary">
        if choice.is_inserting { "Insert" } else { "Replace" }
      </button>
      <Reworking number={choice.at + 1} is_inserting={choice.is_inserting}/>
    } else {
      // A button that was really disabled would lose the keyboard's focus at every flick.
      <button class="primary" aria-disabled={not hand.can_aim}>"Flick"</button>
    }
  </form>
}

view Reworking(number: Int, is_inserting: Bool) {
  <div class="reworking" role="group" aria-label="Flick {number}">
    for (label, inserts) in [("Replace {number}", false), ("Insert before", true)] key inserts {
      <label>
        <input
          type="radio"
          name="change"
          checked={is_inserting == inserts}
          on.change={reworking.set_inserting(inserts)}
        />
        {label}
      </label>
    }
    <button type="button" on.click={game.remove_chosen_flick()}>"Remove"</button>
    <button type="button" on.click={reworking.call_off()}>"Cancel"</button>
  </div>
}

view Slider(label: Str, least: Int, most: Int, amount: Int, unit: Str, on.slide: Int) {
  <label>
    <span>{label}</span>
    <input
      type="range"
      id="slider-{label}"
      aria-label={label}
      min={least}
      max={most}
      value={amount}
      on.input={on.slide(value)}
    />
    <span class="amount">"{amount}{unit}"</span>
  </label>
}
