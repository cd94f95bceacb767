// The canvas, which is painted again whenever something on it changes.
import browser
import ./foresight
import ./hand
import ./replay
import ./reworking
import ./rules/flick { Flick }
import ./rules/outline
import ./paint/aim
import ./paint/marks
import ./paint/things
import ./rules/paper { cells_across }
import ./yardsticks

// The canvas has one of its own pixels for each of the screen's.
var pixels = cells_across

live edge = outline.of(replay.shown.blot)

live arrow: Flick? = if replay.is_on {
  replay.upcoming
} else if hand.is_aiming or (reworking.choice is not none and not hand.is_pulling) {
  hand.aim
} else {
  none
}

fn follow_size(canvas: HTMLCanvasElement) {
  ResizeObserver(
    _ => @pixels =
      (F64(canvas.client_width) * window.device_pixel_ratio).round().to_int_clamped(1, 2400)
  ).observe(canvas)
}

fn paint(pen: CanvasRenderingContext2D) {
  scale = F64(@pixels) / F64(cells_across)
  pen.set_transform(scale, 0, 0, scale, 0, 0)
  pen.clear_rect(0, 0, cells_across, cells_across)
  pen.line_join = :round

  lying = replay.shown.needle()
  marks.ruling(pen)
  if yardsticks.traced is some(traced) { marks.tracing_tint(pen, traced.edge) }
  if foresight.forecast is some(forecast) { aim.forecast(pen, forecast, @edge) }
  marks.ink(pen, replay.shown, @edge)
  if yardsticks.traced is some(traced) { marks.tracing_border(pen, traced.edge) }
  if foresight.forecast?.after_flick is some(after) { things.ghost_needle(pen, after.needle) }
  if replay.shown.flicks.is_empty() and hand.can_aim and @arrow is none {
    aim.invitation(pen, lying)
  }

  for pin in replay.shown.pins { things.pin(pen, pin) }
  things.steel_needle(pen, lying)
  if hand.touched is some(place) { aim.touch(pen, lying, place) }
  if @arrow is some(tap) { aim.arrow(pen, lying, tap) }
}

pub view Paper() {
  task repaint {
    restart on @pixels,
      replay.shown,
      hand.can_aim,
      hand.touched,
      @arrow,
      yardsticks.traced,
      foresight.forecast

    await next_draw()
    canvas = document.element("canvas#paper")
    paint(canvas.get_context("2d") else return)
  }

  <canvas
    id="paper"
    width={@pixels}
    height={@pixels}
    role="img"
    aria-label="The needle on its paper"
    class.within-reach={hand.touched is not none}
    class.pulling={hand.is_pulling}
    on.mount={follow_size(element)}
    on.pointerdown={hand.press(event)}
    on.pointermove={hand.move(event)}
    on.pointerup={hand.release(event)}
    on.pointercancel={hand.drop_needle()}
    on.pointerleave={hand.leave()}
  ></canvas>
}
