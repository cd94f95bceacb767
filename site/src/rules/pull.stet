// Turns a drag into a flick. The player presses on the needle and pulls back, as with a catapult.
import ./flick { Flick, Place }
import ./needle { Needle }
import ./vector { Vector }

// These are in cells. Letting go within `dead_zone` of the place that's held calls the flick off.
pub const dead_zone = 10.0
pub const longest = 160.0

// These are in screen pixels, since they allow for a hand. A press has to be within `reach` of the
// needle, and is only a tap until it has moved by `wobble`.
const reach = 36.0
const wobble = 8.0

// A slide that's a few degrees out wastes a lot of ink, so a pull that's near one snaps to it.
const slide_snap = 7
const square_snap = 3

pub type Pull {
  pub readonly place: Place,
  pressed_at: Vector,
  pointer: Vector,
  has_moved: Bool = false,
}

// The place on the needle that's nearest to the pointer, if that's within reach.
pub fn place_near(on: Needle, pointer: Vector, cells_per_pixel: F64) -> Place? {
  offset = (pointer - on.center()).dot(on.forward())
  place = (50.0 + 100.0 * offset / needle.length).round().to_int_clamped(0, 100)
  distance = (pointer - on.along(flick.offset_of(place))).length()
  if distance <= reach * cells_per_pixel { place } else { none }
}

pub fn Pull.begin(on: Needle, pointer: Vector, cells_per_pixel: F64) -> Pull? {
  Pull { place: try place_near(on, pointer, cells_per_pixel), pressed_at: pointer, pointer }
}

pub fn Pull.move_to(edit self, pointer: Vector, cells_per_pixel: F64) {
  @pointer = pointer
  if (pointer - @pressed_at).length() >= wobble * cells_per_pixel { @has_moved = true }
}

// The flick that letting go would make. A click beside the needle isn't one.
pub fn Pull.flick(self, on: Needle) -> Flick? {
  push = on.along(flick.offset_of(@place)) - @pointer
  if not @has_moved or push.length() <= dead_zone { return none }
  radians = push.dot(on.forward().sideways()).atan2(push.dot(on.forward()))
  percent = 100.0 * (push.length() - dead_zone) / (longest - dead_zone)
  Flick {
    place: @place,
    angle: snapped(radians.to_degrees().round().to_int_clamped(-180, 180)),
    strength: percent.round().to_int_clamped(1, 100),
  }
}

fn snapped(angle: flick.Angle) -> flick.Angle {
  if angle.abs() <= slide_snap { return 0 }
  if angle.abs() >= 180 - slide_snap { return 180 }
  if (angle - 90).abs() <= square_snap { return 90 }
  if (angle + 90).abs() <= square_snap { return -90 }
  angle
}
