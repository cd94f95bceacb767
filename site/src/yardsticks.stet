// The shapes to beat, side by side and to one scale. Any of them can be traced on the paper.
import icons { Icon }
import ./game
import ./replay
import ./rules/attempt { Attempt }
import ./rules/computer
import ./rules/flick { Flick }
import ./rules/shape { Shape }
import ./sharing
import ./words

table Yardstick | title: Str  | maker: replay.Maker? {
  circle        | "Circle"    | none
  triangle      | "Triangle"  | none
  best          | "Your best" | :player
  friend        | "Friend"    | :friend
  computer      | "Computer"  | :computer
}

var chosen: Yardstick? = none

// A friend takes the computer's place on the sheet that their link was for.
live rival: Yardstick = if turn_of(:friend) is none { :computer } else { :friend }
live offered: List<Yardstick> = [:circle, :triangle, :best, @rival]

// Drawing these means playing each turn through, so they're kept.
live shapes = @offered.map(yardstick => (yardstick, shape_of(yardstick)))

pub live traced = @shapes
  .filter_map(((yardstick, found)) => if @chosen == yardstick { found } else { none })
  .first()

// The flicks that made the shape, if anyone did.
fn turn_of(yardstick: Yardstick) -> List<Flick>? {
  match yardstick {
    :circle | :triangle => none
    :best => game.best?.flicks
    :computer => computer.turn(game.sheet)
    :friend => if sharing.received?.sheet == game.sheet { sharing.received?.flicks } else { none }
  }
}

fn shape_of(yardstick: Yardstick) -> Shape? {
  match yardstick {
    :circle => shape.circle()
    :triangle => shape.triangle()
    else => shape.of(Attempt.replay(game.sheet.pins(), try turn_of(yardstick)))
  }
}

pub view Yardsticks(area: Int) {
  live side = @shapes.filter_map(((_, found)) => found?.side).max() else 0.0

  <ul class="yardsticks" aria-label="Shapes to beat">
    for (yardstick, made) in @shapes key yardstick {
      <li id="yardstick-{yardstick.name}">
        if made is some(found) {
          <Card yardstick={yardstick} found={found} side={@side} area={area}/>
          if yardstick.maker is some(maker) and turn_of(yardstick) is some(flicks) {
            <button
              class="plain watch"
              aria-label="Watch: {yardstick.title}"
              data-tip="Watch"
              on.click={replay.play(maker, flicks)}
            >
              <Icon name={icons.play}/>
            </button>
            <button
              class="work"
              aria-label="Work on this: {yardstick.title}"
              on.click={replay.work_on(maker, flicks)}
            >
              "Work on this"
            </button>
          }
        } else {
          <div class="tile vacant">
            <b>{yardstick.title}</b><span>"Finish a turn to set one."</span>
          </div>
        }
      </li>
    }
  </ul>
}

view Card(yardstick: Yardstick, found: Shape, side: F64, area: Int) {
  <button
    class="plain tile"
    class.over={area > found.area}
    data-tip="Trace this shape on the paper"
    aria-pressed={@chosen == yardstick}
    on.click={@chosen = if @chosen == yardstick { none } else { yardstick }}
  >
    <svg
      viewBox="{found.center.x - side / 2.0} {found.center.y - side / 2.0} {side} {side}"
      aria-hidden="true"
    >
      <path d={found.edge}/>
    </svg>
    <b>{yardstick.title}</b>
    <span class="cells">{found.area.with_commas()}</span>
    <span class="bar">
      <span style.width="{min(100, area * 100 / max(found.area, 1))}%"></span>
    </span>
    <span class="gap">{words.gap(area, found.area)}</span>
  </button>
}
