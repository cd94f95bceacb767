// How the player aims a flick, by pulling the needle or by setting the sliders.
import browser
import ./game
import ./replay
import ./reworking
import ./rules/flick { Flick, Place }
import ./rules/paper
import ./rules/pull { Pull }
import ./rules/vector { Vector }

// Only the pointer that took hold of the needle can move it or let it go.
data Grip { pointer_id: Int, pull: Pull }

var grip: Grip? = none
var hovered: Place? = none

// What the sliders are set to while no flick is chosen. They keep the last flick that was made, so
// that it can be undone and adjusted.
var dialed = Flick { place: 100, angle: -90, strength: 50 }
var is_dialing = false

pub live can_aim = game.at_hand.can_flick() and not replay.is_on
live can_catch = not game.current.is_resting() and not replay.is_on
pub live is_pulling = @grip is not none

// The place on the needle that's held, or that a press would take hold of.
pub live touched: Place? = if @grip is some(held) {
  held.pull.place
} else if @can_aim {
  @hovered
} else {
  none
}

// This is none until a pull has gone far enough to make a flick.
live pulled: Flick? = @grip?.pull.flick(game.at_hand.needle())

// The flick that the sliders show, and that letting go, F or their button would make.
pub live aim: Flick = @pulled else reworking.choice?.dialed else @dialed

// Whether the player is lining that flick up, and so is shown its forecast.
pub live is_aiming = @pulled is not none or (@is_dialing and @can_aim)

fn cells_per_pixel(event: PointerEvent) -> F64 { F64(paper.cells_across) / event.width }

fn position(event: PointerEvent) -> Vector {
  Vector { x: event.x, y: event.y } * cells_per_pixel(event)
}

pub fn press(event: PointerEvent) {
  if event.button != 0 { return }
  if @can_catch { return game.make(:catch_needle) }
  if @is_pulling or not @can_aim { return }
  begun = Pull.begin(game.at_hand.needle(), position(event), cells_per_pixel(event)) else return
  @grip = Grip { pointer_id: event.id, pull: begun }
  @is_dialing = false
}

fn is_held_down(event: PointerEvent) -> Bool {
  event.touch or browser.event_of(event.handle)?.as<MouseEvent>()?.buttons != 0
}

pub fn move(event: PointerEvent) {
  // A button that's released over the browser's menu is never reported.
  if @grip?.pointer_id == event.id and not is_held_down(event) { drop_needle() }

  if edit @grip is some(held) {
    if held.pointer_id == event.id { held.pull.move_to(position(event), cells_per_pixel(event)) }
  } else {
    @hovered = pull.place_near(game.at_hand.needle(), position(event), cells_per_pixel(event))
  }
}

pub fn release(event: PointerEvent) {
  if @grip?.pointer_id != event.id { return }
  if @is_aiming { flick_as_aimed() }
  drop_needle()
}

pub fn leave() { @hovered = none }

// A flick that's aimed is a new one, so it never takes over a chosen flick's catch.
pub fn dial(tap: Flick) {
  drop_needle()
  if reworking.choice is none { @dialed = tap } else { reworking.set_dialed(tap.uncaught()) }
  @is_dialing = true
}

pub fn flick_as_aimed() {
  tap = @aim
  @dialed = tap.uncaught()
  if reworking.choice is some(choice) {
    game.make(:change(choice.at, choice.change(tap)))
  } else {
    game.make(:flick(tap))
  }
}

// Ends a pull without a flick. It's for when the pointer is done or lost, and leaves any aim that
// was taken with the sliders.
pub fn drop_needle() {
  @grip = none
  @hovered = none
}

// Ends either kind of aim, and so its forecast. It's for when the player gives that aim up, and
// leaves any flick chosen. `reworking.call_off` ends the choice, and the aim then ends by itself.
pub fn stop_aiming() {
  drop_needle()
  @is_dialing = false
}

// A button that's released in another window may never be reported.
task drop_needle_on_blur {
  loop {
    await Window.wait_for(["blur"])
    drop_needle()
  }
}

// A key or another finger can change the sheet in the middle of a pull.
task drop_needle_when_it_changes {
  restart on game.sheet, game.current.flicks, replay.is_on

  drop_needle()
}

// However a choice ends, the aim that was taken for it ends too.
task stop_aiming_after_a_choice {
  run while reworking.choice is none

  stop_aiming()
}
