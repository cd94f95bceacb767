// What the player is doing with the pointer and the sliders.
import browser
import ./rules/flick { Flick, Place }
import ./game
import ./replay
import ./rules/paper
import ./rules/pull { Pull }
import ./rules/vector { Vector }

// Only the pointer that took hold of the needle can move it or let it go.
data Grip { pointer_id: Int, pull: Pull }

var grip: Grip? = none
var hovered: Place? = none

// The sliders keep the last flick that was made, so that it can be undone and adjusted.
var dialed = Flick { place: 100, angle: -90, strength: 50 }
var is_dialing = false

pub live can_aim = game.current.can_flick() and not replay.is_on
pub live is_pulling = @grip is not none

// The place on the needle that's held, or that a press would take hold of.
pub live touched: Place? = if @grip is some(held) {
  held.pull.place
} else if @can_aim {
  @hovered
} else {
  none
}

// The flick that's being lined up.
pub live aim: Flick? = if @grip is some(held) {
  held.pull.flick(game.current.needle())
} else if @is_dialing and @can_aim {
  @dialed
} else {
  none
}

// What the sliders show.
pub live setting = @aim else @dialed

pub live forecast = @aim.map(tap => game.current.after(tap))

fn cells_per_pixel(event: PointerEvent) -> F64 { F64(paper.cells_across) / event.width }

fn position(event: PointerEvent) -> Vector {
  Vector { x: event.x, y: event.y } * cells_per_pixel(event)
}

pub fn press(event: PointerEvent) {
  if event.button != 0 or @is_pulling or not @can_aim { return }
  begun = Pull.begin(game.current.needle(), position(event), cells_per_pixel(event)) else return
  @grip = Grip { pointer_id: event.id, pull: begun }
  @is_dialing = false
}

fn is_held_down(event: PointerEvent) -> Bool {
  event.touch or browser.event_of(event.handle)?.as<MouseEvent>()?.buttons != 0
}

pub fn move(event: PointerEvent) {
  // A button that's released over the browser's menu is never reported.
  if @grip?.pointer_id == event.id and not is_held_down(event) { let_go() }

  if edit @grip is some(held) {
    if held.pointer_id == event.id { held.pull.move_to(position(event), cells_per_pixel(event)) }
  } else {
    @hovered = pull.place_near(game.current.needle(), position(event), cells_per_pixel(event))
  }
}

pub fn release(event: PointerEvent) {
  if @grip?.pointer_id != event.id { return }
  if @aim is not none { flick_as_set() }
  let_go()
}

pub fn dial(tap: Flick) {
  let_go()
  @dialed = tap
  @is_dialing = true
}

pub fn flick_as_set() {
  @dialed = @setting
  game.flick(@dialed)
}

pub fn stop_aiming() {
  let_go()
  @is_dialing = false
}

pub fn leave() { @hovered = none }

// Drops the needle without flicking it.
pub fn let_go() {
  @grip = none
  @hovered = none
}

// A button that's released in another window may never be reported.
task let_go_on_blur {
  loop {
    await Window.wait_for(["blur"])
    let_go()
  }
}

// A key or another finger can change the sheet in the middle of a pull.
task let_go_when_the_needle_changes {
  restart on game.sheet, game.current.flicks, replay.is_on

  let_go()
}
