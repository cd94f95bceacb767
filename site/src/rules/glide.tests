import random
import ./needle { degree }
import ./paper { middle }
import ./sheets { Sheet }

fn start() -> Needle {
  Needle.at(middle, 0) else panic("the needle is off the paper")
}

fn rest_after(tap: Flick, pins: [Vector] = []) -> Needle {
  path(start(), tap, pins).last()?.needle else start()
}

fn is_near(a: Vector, b: Vector) -> Bool { (a - b).length() < 0.1 }

fn distance(from: Needle, pin: Vector) -> F64 {
  (from.along((pin - from.center()).dot(from.forward()).clamp(-100.0, 100.0)) - pin).length()
}

test "a push along the needle slides it, wherever it's tapped" {
  // It leaves at 240 cells a second, so it goes 240² / (2 × 400) = 72 cells.
  rest = rest_after(Flick { place: each(0, 30, 100), angle: 0, strength: 40 })
  expect rest.heading == 0 and is_near(rest.center(), middle + Vector { x: 72.0 })
}

test "a tap across the middle shoves it sideways without turning it" {
  rest = rest_after(Flick { place: 50, angle: -90, strength: 40 })
  expect rest.heading == 0 and is_near(rest.center(), middle + Vector { y: -72.0 })
}

test "a tap across the point swings it about a third of the way from the eye" {
  // The point goes 72 cells round a radius of 133⅓, which is 30.94°.
  rest = rest_after(Flick { place: 100, angle: 90, strength: 40 })
  expect (rest.heading - 30_940).abs() <= 2
  expect is_near(rest.along(-100.0 / 3.0), start().along(-100.0 / 3.0))
}

test "the same tap on the eye turns it the other way" {
  expect (rest_after(Flick { place: 0, angle: 90, strength: 40 }).heading + 30_940).abs() <= 2
}

test "a pin ahead of the point stops a slide" {
  pin = middle + Vector { x: 130.0 }
  steps = path(start(), Flick { place: 50, angle: 0, strength: 80 }, [pin])
  expect is_near(steps[steps.size - 1].needle.point.position(), pin - Vector { x: 5.5 })
  expect steps.count(step => step.knock > 100.0) == 1
}

test "a shove against a pin makes the needle pivot on it" {
  pin = middle + Vector { x: -40.0, y: 20.0 }
  rest = rest_after(Flick { place: 50, angle: 90, strength: 60 }, [pin])
  expect rest.heading > 45 * degree and distance(rest, pin) < 6.0
}

test "a shove against two pins is stopped by them" {
  pins = [middle + Vector { x: -40.0, y: 20.0 }, middle + Vector { x: 60.0, y: 20.0 }]
  rest = rest_after(Flick { place: 50, angle: 90, strength: 100 }, pins)
  expect rest.heading.abs() < degree / 10 and (rest.center().y - middle.y - 14.5).abs() < 0.1
}

test "the edge of the paper stops the needle" {
  rest = rest_after(Flick { place: 50, angle: 180, strength: 100 })
  expect 0.0 <= rest.eye.position().x <= 1.0
}

type Offset = Int where -120 <= it <= 120

test "among any pins, the needle goes in short steps, touches no pin and comes to rest" (
  taps: [Flick; 4],
  places: [(Offset, Offset); 5],
) {
  var lying = start()
  pins = places
    .map(((x, y)) => middle + Vector { x: F64(x), y: F64(y) })
    .filter(pin => distance(start(), pin) >= clearance)
  for tap in taps {
    steps = path(lying, tap, pins)
    expect steps.size < most_steps
    var time = 0.0
    for step in steps {
      expect pins.all(pin => distance(step.needle, pin) > pin_radius)
      expect (step.needle.eye.position() - lying.eye.position()).length() < 2.5
      expect (step.needle.point.position() - lying.point.position()).length() < 2.5
      expect time < step.time < 3.0
      (lying, time) = (step.needle, step.time)
    }
  }
}

// A step that `check_step` refused would stop a fair flick, so this plays long games with hard
// flicks on the real sheets, where the needle gets wedged and rubs along pins.
test "no step on a real sheet comes near the limit for a jump" (sheet: Sheet, seed: u32) {
  var rng = random.new(seed), lying = start()
  for _ in 0..40 {
    tap = Flick {
      place: rng.below(101),
      angle: rng.below(361) - 180,
      strength: 100 - rng.below(70),
    }

    for step in path(lying, tap, sheet.pins()) {
      expect (step.needle.heading - lying.heading).abs() < degree
      expect (step.needle.eye.position() - lying.eye.position()).length() < 2.5
      expect (step.needle.point.position() - lying.point.position()).length() < 2.5
      expect sheet.pins().all(pin => distance(step.needle, pin) > pin_radius)
      lying = step.needle
    }
  }
}
