// What the player is doing with the pointer and the sliders.
import browser
import ./rules/flick { Flick, Place }
import ./game
import ./replay
import ./rules/paper
import ./rules/pull { Pull }
import ./rules/rework { Change }
import ./rules/vector { Vector }

// Only the pointer that took hold of the needle can move it or let it go.
data Grip { pointer_id: Int, pull: Pull }

var grip: Grip? = none
var hovered: Place? = none

// The sliders keep the last flick that was made, so that it can be undone and adjusted.
var dialed = Flick { place: 100, angle: -90, strength: 50 }
var is_dialing = false

// While a flick is chosen, the sliders set this instead, so that calling it off puts them back.
var trial: Flick? = none
pub var is_inserting = false

pub live can_choose = game.current.is_resting() and not replay.is_on
pub live can_aim = game.at_hand.can_flick() and not replay.is_on
live can_catch = not game.current.is_resting() and not replay.is_on
pub live is_pulling = @grip is not none

// The place on the needle that's held, or that a press would take hold of.
pub live touched: Place? = if @grip is some(held) {
  held.pull.place
} else if @can_aim {
  @hovered
} else {
  none
}

// The flick that's being lined up.
pub live aim: Flick? = if @grip is some(held) {
  held.pull.flick(game.at_hand.needle())
} else if @is_dialing and @can_aim {
  @on_sliders
} else {
  none
}

// What the sliders show, during a pull and otherwise.
pub live setting = @aim else @on_sliders

// The sliders set a new flick, so they never take over a chosen one's catch.
live on_sliders: Flick = if game.choice is some(choice) {
  @trial else Flick { ..choice.tap, caught_after: none }
} else {
  @dialed
}

// What letting go, or pressing the sliders' button, would do to the chosen flick. Until the player
// aims, there's no forecast to warn of a lost catch, so the flick is replaced by itself.
pub live change: Change = if @is_inserting {
  :insert(@setting)
} else if game.choice is some(choice) and @aim is none and @trial is none {
  :replace(choice.tap)
} else {
  :replace(@setting)
}

pub live forecast = @aim.map(tap => game.at_hand.after(tap))

fn cells_per_pixel(event: PointerEvent) -> F64 { F64(paper.cells_across) / event.width }

fn position(event: PointerEvent) -> Vector {
  Vector { x: event.x, y: event.y } * cells_per_pixel(event)
}

pub fn press(event: PointerEvent) {
  if event.button != 0 { return }
  if @can_catch { return game.make(:catch_needle) }
  if @is_pulling or not @can_aim { return }
  begun = Pull.begin(game.at_hand.needle(), position(event), cells_per_pixel(event)) else return
  @grip = Grip { pointer_id: event.id, pull: begun }
  @is_dialing = false
}

fn is_held_down(event: PointerEvent) -> Bool {
  event.touch or browser.event_of(event.handle)?.as<MouseEvent>()?.buttons != 0
}

pub fn move(event: PointerEvent) {
  // A button that's released over the browser's menu is never reported.
  if @grip?.pointer_id == event.id and not is_held_down(event) { let_go() }

  if edit @grip is some(held) {
    if held.pointer_id == event.id { held.pull.move_to(position(event), cells_per_pixel(event)) }
  } else {
    @hovered = pull.place_near(game.at_hand.needle(), position(event), cells_per_pixel(event))
  }
}

pub fn release(event: PointerEvent) {
  if @grip?.pointer_id != event.id { return }
  if @aim is not none { flick_as_set() }
  let_go()
}

pub fn dial(tap: Flick) {
  let_go()
  if game.choice is none { @dialed = tap } else { @trial = tap }
  @is_dialing = true
}

pub fn flick_as_set() {
  @dialed = @setting
  if game.choice is none { game.make(:flick(@dialed)) } else { game.change_chosen(@change) }
}

pub fn choose_flick(at: Int) {
  if not @can_choose { return }
  game.choose_flick(at)
  stop_aiming()
  (@trial, @is_inserting) = (none, false)
}

pub fn set_inserting(is_inserting: Bool) { @is_inserting = is_inserting }

fn stop_aiming() {
  let_go()
  @is_dialing = false
}

pub fn call_off() {
  stop_aiming()
  game.call_off()
}

pub fn leave() { @hovered = none }

// Drops the needle without flicking it.
pub fn let_go() {
  @grip = none
  @hovered = none
}

// A button that's released in another window may never be reported.
task let_go_on_blur {
  loop {
    await Window.wait_for(["blur"])
    let_go()
  }
}

// A key or another finger can change the sheet in the middle of a pull.
task let_go_when_the_needle_changes {
  restart on game.sheet, game.current.flicks, replay.is_on

  let_go()
}

// However a choice ends, the aim that was taken for it ends too.
task stop_aiming_after_a_choice {
  run while game.choice is none

  stop_aiming()
}
