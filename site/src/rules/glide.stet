// How the needle moves after a flick.
//
// The wet needle carries its motion round with it, like a skate, so a free glide is a clean arc
// about one pivot. Friction slows it steadily, and a pin takes away the motion that goes into it.
import ./flick { Flick }
import ./needle { Needle, half_length }
import ./paper { Spot }
import ./vector { Vector }

// Distances are in cells, and times in seconds.
pub const pin_radius = 4.5
const clearance = pin_radius + 1.0
const slack = 0.02
const top_speed = 600.0
const friction = 400.0
const resting_speed = 1.0

// That of a thin rod whose mass is 1.
const inertia = needle.length * needle.length / 12.0

// The needle coasts no further than this before it looks for pins, so it can't jump over one.
const stride = 1.0

// A stride and two shifts away from pins move an end 5 cells at most, and turn the needle 2.9°.
const longest_move = 6 * paper.units_per_cell
const sharpest_turn = 3 * needle.degree

// The longest glides take about half as many steps, so this only makes it plain that they end.
const most_steps = 2000

// `time` counts from the flick, and `knock` is the speed that was just lost to a pin.
pub data Step { needle: Needle, time: F64, knock: F64 = 0.0 }

// A velocity or a displacement, as the needle sees it. `spin` is in radians, clockwise.
data Motion { along: F64 = 0.0, across: F64 = 0.0, spin: F64 = 0.0 }
Motion is vector

// That of the faster end.
fn Motion.speed(self) -> F64 {
  Vector { x: @along, y: @across.abs() + @spin.abs() * half_length }.length()
}

// What a unit push does, when it's given `offset` cells from the center.
fn push(offset: F64, along: F64, across: F64) -> Motion {
  Motion { along, across, spin: offset * across / inertia }
}

// The strength sets the speed of the faster end, so it feels the same wherever the tap lands.
fn launch_speed(tap: Flick) -> F64 { top_speed * F64(tap.strength) / 100.0 }

// How far an end goes from this speed, if only friction stops it.
fn stopping_distance(speed: F64) -> F64 { speed * speed / (2.0 * friction) }

fn launch(tap: Flick) -> Motion {
  way = Vector.at_angle(F64(tap.angle).to_radians())
  motion = push(flick.offset_of(tap.place), way.x, way.y)
  motion * (launch_speed(tap) / motion.speed())
}

data Body { center: Vector, radians: F64, velocity: Motion }

fn Body.shift(edit self, by: Motion) {
  forward = Vector.at_angle(@radians + by.spin / 2.0)
  @center += forward * by.along + forward.sideways() * by.across
  @radians += by.spin
}

// Goes one stride, or as far as friction lets it, and returns the time that it took.
fn Body.coast(edit self) -> F64 {
  speed = @velocity.speed()
  distance = min(stride, stopping_distance(speed))
  slower = max(0.0, speed * speed - 2.0 * friction * distance).sqrt()
  @shift(@velocity * (distance / speed))
  @velocity = @velocity * (slower / speed)
  2.0 * distance / (speed + slower)
}

// `away` is what a unit push from the pin does, and `depth` is how far the two overlap.
data Contact { away: Motion, depth: F64 }

// How fast a motion takes the place that touches the pin away from it.
fn Contact.retreat(self, motion: Motion) -> F64 {
  @away.along * motion.along + @away.across * motion.across + @away.spin * motion.spin * inertia
}

// Returns none unless the pin touches the needle.
fn Body.contact(self, pin: Vector) -> Contact? {
  forward = Vector.at_angle(@radians)
  to_pin = pin - @center
  offset = to_pin.dot(forward).clamp(-half_length, half_length)
  gap = Vector { x: offset - to_pin.dot(forward), y: -to_pin.dot(forward.sideways()) }
  distance = gap.length()
  if distance > clearance + slack { return none }
  Contact { away: push(offset, gap.x / distance, gap.y / distance), depth: clearance - distance }
}

// Changes a motion as little as it can, until it retreats from each pin by what's `needed`. A pin
// may take back a push that another has made needless, or the needle would bounce off a pair.
fn yielded(start: Motion, contacts: [Contact], needed: fn(Contact) -> F64) -> Motion {
  var motion = start, pushes = List.filled(contacts.size, 0.0)
  for _ in 0..20 {
    for i, contact in contacts {
      shortfall = needed(contact) - contact.retreat(motion)
      extra = max(-pushes[i], shortfall / contact.retreat(contact.away))
      pushes[i] += extra
      motion += contact.away * extra
    }
  }

  motion
}

// Returns false if the needle is wedged, so that no small shift gets it clear of every pin.
fn Body.get_clear_of(edit self, pins: [Vector]) -> Bool {
  for _ in 0..3 {
    contacts = pins.filter_map(pin => @contact(pin))
    @velocity = yielded(@velocity, contacts, _ => 0.0)
    if contacts.all(contact => contact.depth < slack) { return true }
    shift = yielded(Motion {}, contacts, contact => contact.depth)
    if shift.speed() > 2.0 * stride { return false }
    @shift(shift)
  }

  false
}

fn Body.needle(self) -> Needle? {
  Needle.at(@center, try (@radians.to_degrees() * F64(needle.degree)).round().to_int())
}

// Whether the needle turns by 3° at most, and neither end goes more than 6 cells across or down.
pub spec fn is_short(from: Needle, to: Needle) -> Bool {
  (to.heading - from.heading).abs() <= 3_000
    and max((to.eye.x - from.eye.x).abs(), (to.eye.y - from.eye.y).abs()) <= 6 * 256
    and max((to.point.x - from.point.x).abs(), (to.point.y - from.point.y).abs()) <= 6 * 256
}

// The physics isn't proved, so each of its steps is checked. Ink would be missed in a long one.
fn check_step(from: Needle, to: Needle) {
  claim is_short(from, to)

  if (to.heading - from.heading).abs() > sharpest_turn
      or is_far(from.eye, to.eye)
      or is_far(from.point, to.point) {
    panic("the needle jumped")
  }
}

fn is_far(a: Spot, b: Spot) -> Bool {
  (a.x - b.x).abs() > longest_move or (a.y - b.y).abs() > longest_move
}

// Every position that the needle takes until it rests, if nobody catches it. It stops dead at the
// edge of the paper.
pub fn path(start: Needle, tap: Flick, pins: [Vector]) -> List<Step> {
  claim if result.size > 0 { is_short(start, result[0].needle) }
  claim every i in 1..result.size { is_short(result[i - 1].needle, result[i].needle) }
  claim terminates

  radians = needle.to_radians(start.heading)
  var body = Body { center: start.center(), radians, velocity: launch(tap) }
  var steps = List<Step>(), time = 0.0
  while body.velocity.speed() > resting_speed and steps.size < most_steps {
    time += body.coast()
    free_speed = body.velocity.speed()
    if not body.get_clear_of(pins) { break }
    reached = body.needle() else break
    check_step(steps.last()?.needle else start, reached)
    steps.push(Step { needle: reached, time, knock: max(0.0, free_speed - body.velocity.speed()) })
  }

  steps
}

// Whether a pin or the edge kept both ends within a cell of `start`, all along a flick's path. A
// flick that's too gentle to go a cell on open paper hasn't been kept from anything.
pub fn is_blocked(start: Needle, tap: Flick, steps: [Step]) -> Bool {
  stopping_distance(launch_speed(tap)) >= 1.0 and steps.all(step => {
    is_within_a_cell(start.eye, step.needle.eye)
      and is_within_a_cell(start.point, step.needle.point)
  })
}

fn is_within_a_cell(a: Spot, b: Spot) -> Bool { (a.position() - b.position()).length() < 1.0 }
