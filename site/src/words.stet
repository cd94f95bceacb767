// What the page says about an attempt.
import ./rules/attempt { Attempt, half_turn, too_far }
import ./rules/needle { degree }
import ./rules/prospect { Forecast, Prospect }
import ./rules/score { Best }

// This rounds down, so that 180° is never shown for a needle that's just short of it.
pub fn degrees(rotation: Int) -> Int { rotation.abs() / degree }

// A rotation that's shown as 0° has no direction.
pub fn way(rotation: Int) -> Text? {
  if degrees(rotation) == 0 { return none }
  if rotation > 0 { "clockwise" } else { "counterclockwise" }
}

// Says which way the needle has turned, and how much backward rotation was subtracted.
pub fn turning(shown: Attempt) -> Text {
  net = degrees(shown.rotation())
  back = degrees(min(shown.clockwise, shown.counterclockwise))
  if back > 0 { return "{net + back}° on, less {back}° back" }
  "of 180°, {way(shown.rotation()) else "either way"}"
}

const tips: List<Text> = [
  "Pull along the needle to slide it. That stains almost nothing.",
  "Crossing old ink is free, so swing where you've already been.",
  "Try a small swing from one end, a slide, and then the other end.",
  "A slanted tap slides and turns at once, which draws a curve.",
  "Push the needle against a pin, and it will pivot there.",
]

// What to do next.
pub fn advice(shown: Attempt) -> Text {
  turned = degrees(shown.rotation())
  if not shown.is_resting() { return "Gliding… Press the paper, or S, to catch it." }
  if shown.is_complete() { return "The needle faces backward. The turn is complete." }
  if shown.flicks.is_empty() {
    return "Pull back from an end to spin the needle, or along it to slide it."
  }

  if shown.rotation().abs() >= too_far { return "Too far. Bring it back by about {turned - 185}°." }
  "{degrees(half_turn) - turned}° to go. {tips[(shown.flicks.size - 1) % tips.size]}"
}

// This stands in for advice during a replay.
pub fn commentary(shown: Attempt) -> Text {
  if shown.is_complete() {
    "Can you do it in less than {cells(shown.blot.area)}?"
  } else {
    "This is a replay. The red arrow shows each tap."
  }
}

// What to do with the chosen flick, which is at `at`.
pub fn instruction(at: Int, is_inserting: Bool, was_caught: Bool) -> Text {
  if is_inserting { return "Aim a new flick to go before flick {at + 1}." }
  if was_caught {
    return "The paper is as it was before flick {at + 1}, which was caught. A new aim will glide to its end."
  }

  "The paper is as it was before flick {at + 1}. Aim a flick to replace it."
}

pub fn dropped(count: Int) -> Text {
  "The turn was complete sooner, so {count.with_noun("flick was", "flicks were")} dropped."
}

// What the flick that's being aimed would do. `area` is the turn's as it stands.
pub fn outlook(forecast: Forecast, area: Int) -> Text {
  if forecast.is_change {
    outlook_of_change(forecast, area)
  } else {
    outlook_of_flick(forecast.after_flick, area)
  }
}

fn outlook_of_flick(after: Prospect, area: Int) -> Text {
  if after.is_blocked {
    return if after.is_complete {
      "This flick is blocked, but it completes the turn."
    } else {
      "This flick is blocked by a pin or the edge."
    }
  }

  if after.is_complete { return "This flick completes the turn." }
  if after.rotation.abs() >= too_far { return "This flick leaves the needle too far round." }
  if after.area == area { return "This flick is free." }
  "Red shows the fresh paper that this flick will stain."
}

fn outlook_of_change(forecast: Forecast, area: Int) -> Text {
  var text: Text = if forecast.after_flick.is_blocked { "This flick is blocked. " } else { "" }
  turn = forecast.after_all else return text + "Working out the whole turn…"
  difference = apart(turn.area, area, "fewer", "more") else "as now"
  text.add("The turn would be {if turn.is_complete { "complete" } else { "unfinished" }}, ")
  text.add("with {cells(turn.area)} ({difference}) at {degrees(turn.rotation)}°")
  text.add(if way(turn.rotation) is some(word) { " {word}." } else { "." })
  if turn.dropped > 0 {
    text.add(" It would drop {turn.dropped.with_noun("flick", "flicks")}.")
  }

  text
}

// The figure beside the Stained gauge, which is what a flick would add or what a change would
// leave.
pub fn next_area(forecast: Forecast, area: Int) -> Text? {
  next = try forecast.after_all?.area
  if forecast.is_change { "→ {next.with_commas()}" } else { "+{(next - area).with_commas()}" }
}

// How the ink so far stands against a shape's area.
pub fn gap(area: Int, other: Int) -> Text { apart(area, other, "under", "over") else "level" }

// Returns none if the two areas are the same.
fn apart(area: Int, other: Int, if_smaller: Str, if_larger: Str) -> Text? {
  if area == other { return none }
  "{(area - other).abs().with_commas()} {if area < other { if_smaller } else { if_larger }}"
}

pub table headline(stars: Int) -> Str {
  3    => "Smaller than the triangle"
  2    => "Smaller than the circle"
  else => "Turned around"
}

pub fn against_shapes(area: Int) -> Text {
  circle = compared(area, score.circle_area)
  triangle = compared(area, score.triangle_area)
  "That's {circle} the circle, and {triangle} the triangle."
}

fn compared(area: Int, other: Int) -> Text {
  if area == other { return "the same as" }
  percent = (area - other).abs() * 100 / other
  amount = if percent == 0 { "a little" } else { "{percent}%" }
  if area < other { "{amount} less than" } else { "{amount} more than" }
}

pub fn against_best(turn: Attempt, best: Best) -> Text {
  if turn.blot.area > best.area {
    return "Your best has {cells(turn.blot.area - best.area)} fewer."
  }

  if turn.flicks != best.flicks { return "It ties with your best." }
  margin = best.margin else return "It's your best on this sheet so far."
  "It's your best on this sheet, by {cells(margin)}."
}

pub fn against_borrowed(turn: Attempt, area: Int) -> Text {
  if turn.is_complete() and turn.counts_for_player() {
    return "This turn was borrowed at {cells(area)}, and beats that by {(area - turn.blot.area).with_commas()}."
  }

  "This turn is borrowed. It sets no best and adds no stars unless it ends under {cells(area)}."
}

fn cells(count: Int) -> Text { count.with_noun("cell", "cells") }
