import ./helpers { flick_and_catch }
import ./sheets

// With no pins, a tap across the point turns the needle by 0.019337° times its strength squared.
fn swing(strength: flick.Strength) -> Flick { Flick { place: 100, angle: 90, strength } }
fn swing_back(strength: flick.Strength) -> Flick { Flick { place: 100, angle: -90, strength } }

fn degrees(rotation: Int) -> Int { rotation / degree }

test "a turn is complete from 180° until 190°, either way round" {
  expect not Attempt.replay([], [swing(96)]).is_complete()   // 178.2°
  expect Attempt.replay([], [swing(97)]).is_complete()       // 181.9°
  expect Attempt.replay([], [swing(99)]).is_complete()       // 189.5°
  expect not Attempt.replay([], [swing(100)]).is_complete()  // 193.4°
  expect Attempt.replay([], [swing_back(97)]).is_complete()
}

test "passing through 180° isn't enough, but coming back to it is" {
  var attempt = Attempt([])
  expect attempt.flick(swing(100))
  while not attempt.is_resting() {
    _ = attempt.advance(0.01)
    expect not attempt.is_complete()
  }

  expect attempt.flick(swing_back(20))
  attempt.settle()
  expect attempt.is_complete() and degrees(attempt.rotation()) == 185
}

test "backward rotation is subtracted" {
  attempt = Attempt.replay([], [swing(72), swing_back(65)])
  expect degrees(attempt.clockwise) == 100 and degrees(attempt.counterclockwise) == 81
  expect degrees(attempt.rotation()) == 18 and not attempt.is_complete()
}

test "each total has only the rotation that went its way" {
  one_way = Attempt.replay([], [swing(72), swing(30)])
  expect one_way.counterclockwise == 0 and degrees(one_way.clockwise) == 117

  // Each swing is 30.94°.
  rocked = Attempt.replay([], [swing(40), swing_back(40), swing(40), swing_back(40), swing(40)])
  expect degrees(rocked.clockwise) == 92 and degrees(rocked.counterclockwise) == 61

  slid = Attempt.replay([], [Flick { place: 50, angle: 0, strength: 50 }])
  expect slid.clockwise == 0 and slid.counterclockwise == 0
}

test "a turn and a half faces backward, but isn't half a turn" {
  attempt = Attempt.replay([], [swing(100), swing(100), swing(90)])
  expect degrees(attempt.rotation()) == 543 and not attempt.is_complete()
}

test "a swing stains two sectors, and swinging back over them is free" {
  // 69.6° of circles whose radii are 133⅓ and 66⅔ is 13,500 cells, and the edges add a little.
  there = Attempt.replay([], [swing(60)])
  expect 13_500 <= there.blot.area <= 14_100
  expect there.after(swing_back(50)).blot.area == there.blot.area
}

test "a slide on a slant stains one thin line, and sliding back over it is free" {
  slanted = Attempt.replay([], [swing(48)])
  there = slanted.after(Flick { place: 50, angle: 0, strength: 50 })
  back = there.after(Flick { place: 50, angle: 180, strength: 43 })
  expect back.blot.area == there.blot.area

  // At 44.55°, a line of 112½ cells goes into 80 new columns and 79 new rows.
  expect there.blot.area - slanted.blot.area == 80 + 79
}

test "a moving needle can't be flicked, and nor can one that has finished" {
  var attempt = Attempt([])
  expect attempt.flick(swing(97)) and not attempt.flick(swing(10))
  attempt.settle()
  expect not attempt.flick(swing(10)) and attempt.flicks == [swing(97)]
}

test "the frame rate makes no difference to the blot" {
  pins = [paper.middle + Vector { x: 50.0, y: 40.0 }]
  frame = each(0.004, 0.017, 0.3, 60.0)
  var attempt = Attempt(pins)
  _ = attempt.flick(swing(90))
  while not attempt.is_resting() { _ = attempt.advance(frame) }
  expect attempt.blot == Attempt.replay(pins, [swing(90)]).blot
}

test "whatever the flicks, every cell under the needle's path has ink on it" (
  sheet: sheets.Sheet,
  taps: [Flick; 2],
) {
  attempt = Attempt.replay(sheet.pins(), taps)
  for step in attempt.route[..attempt.reached] {
    (eye, point) = (step.needle.eye.position(), step.needle.point.position())
    for sixteenth in 0..=16 {
      at = eye + (point - eye) * (F64(sixteenth) / 16.0)
      expect attempt.blot.has(
        at.x.floor().to_int_clamped(0, 499),
        at.y.floor().to_int_clamped(0, 499),
      )
    }
  }
}

type Milliseconds = Int where 0 <= it <= 100

// This is proved too. The test also shows that a glide does end, which no claim says.
test "live play at any frame rate ends as the forecast and the replay do" (
  sheet: sheets.Sheet,
  taps: [Flick; 3],
  frames: [Milliseconds; 5],
) {
  var live_play = Attempt(sheet.pins())
  for tap in taps {
    forecast = live_play.after(tap)
    _ = live_play.flick(tap)

    // No glide takes three seconds.
    var elapsed = 0
    while elapsed < 3_000 {
      for frame in [frames[0], frames[1], frames[2], frames[3], frames[4], 1] {
        _ = live_play.advance(F64(frame) / 1000.0)
        elapsed += frame
      }
    }

    expect_alike(live_play, forecast)
  }

  expect_alike(live_play, Attempt.replay(sheet.pins(), taps))
}

fn expect_alike(one: Attempt, other: Attempt) {
  expect one.is_resting() and one.flicks == other.flicks and one.needle() == other.needle()
  expect one.clockwise == other.clockwise and one.counterclockwise == other.counterclockwise
  expect one.blot == other.blot
}

const slide = Flick { place: 50, angle: 0, strength: 50 }

test "a caught needle stays where it was, and the next flick starts from there" {
  // It sets off at 300 cells a second, and has gone 72¾ when it's caught.
  var attempt = Attempt([])
  flick_and_catch(edit attempt, slide, 0.304)
  expect attempt.flicks == [Flick { ..slide, caught_after: 72 }] and attempt.can_flick()
  _ = attempt.advance(2.0)
  expect attempt.needle().center() == paper.middle + Vector { x: 72.0 } and attempt.blot.area == 273
  expect attempt.after(Flick { ..slide, strength: 20 }).blot.area == 273 + 18
}

test "a needle that's caught before its first step has stained nothing" {
  var attempt = Attempt([])
  flick_and_catch(edit attempt, slide, 0.0)
  expect attempt.flicks == [Flick { ..slide, caught_after: 0 }]
  expect attempt.can_flick() and attempt.blot.area == 0
}

test "a catch completes the turn from 180° until 190°, and not before or after" {
  // These are 178.9°, 180.1°, 189.9° and 190.4° into a swing of 193.4°.
  (seconds, turned, is_complete) =
    each((1.09, 178, false), (1.11, 180, true), (1.3, 189, true), (1.316, 190, false))

  var attempt = Attempt([])
  flick_and_catch(edit attempt, swing(100), seconds)
  expect degrees(attempt.rotation()) == turned and attempt.is_complete() == is_complete
}

test "a needle at rest can't be caught, whether or not it has been already" {
  var attempt =
    Attempt.replay([], each([slide][..0], [slide], [Flick { ..slide, caught_after: 9 }]))
  before = attempt
  expect not attempt.catch_needle()
  expect_alike(attempt, before)
}

test "a glide that ends before its catch is whole" {
  whole = Attempt.replay([], [slide])
  late = Flick { ..slide, caught_after: whole.reached + each(0, 1, 1_000_000) }
  expect Attempt.replay([], [late]).route == whole.route
}

test "a turn that's caught at any moments is played again just as it went" (
  sheet: sheets.Sheet,
  glides: [(Flick, Milliseconds); 3],
) {
  var live_play = Attempt(sheet.pins())
  for (tap, hundredths) in glides {
    _ = live_play.flick(tap)
    _ = live_play.advance(F64(hundredths) / 100.0)
    shown = live_play
    expect live_play.catch_needle() == not shown.is_resting()
    _ = live_play.advance(3.0)
    expect live_play.needle() == shown.needle() and live_play.blot == shown.blot
  }

  again = Attempt.replay(sheet.pins(), live_play.flicks)
  expect_alike(live_play, again)
  expect live_play.launches == again.launches
}
