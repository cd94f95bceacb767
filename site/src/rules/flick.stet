// One tap on the needle.
import json { Json }
import ./needle { Needle }
import ./vector { Vector }

// How far along the needle it's tapped, from 0 at the eye to 100 at the point.
pub type Place = Int where 0 <= it <= 100

// The way that it's pushed, in degrees clockwise from the way that it points.
pub type Angle = Int where -180 <= it <= 180

pub type Strength = Int where 1 <= it <= 100

// If the player caught the needle, `caught_after` is how many steps of its glide it had taken.
pub data Flick { place: Place, angle: Angle, strength: Strength, caught_after: Size? = none }
pub Flick is Json

// The same tap, with its whole glide.
pub fn Flick.uncaught(self) -> Flick { Flick { ..self, caught_after: none } }

// In cells from the needle's center, toward its point.
pub fn offset_of(place: Place) -> F64 { F64(place - 50) * needle.length / 100.0 }

// The direction of the push, on the paper.
pub fn Flick.direction(self, on: Needle) -> Vector {
  Vector.at_angle(needle.to_radians(on.heading + @angle * needle.degree))
}
