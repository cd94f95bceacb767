// The turn's flicks in order, with what each one did.
import browser
import fields
import icons { Icon }
import extra/data_table
import ./degrees { Degrees }
import ./game
import ./hand
import ./replay
import ./reworking
import ./rules/ledger

data Row {
  number: Int,
  place: Int,
  angle: Int,
  strength: Int,
  cells: Int,
  rotation: Int,
  is_blocked: Bool,
  is_caught: Bool,
}

Row is fields.Fields

live can_choose = game.current.is_resting() and not replay.is_on

// The rows read just this, so that moving a slider doesn't draw them all again.
live chosen_at = reworking.choice?.at

live entries = ledger.of(if replay.is_on { replay.shown } else { game.current })
live rows = List.filled_by(@entries.size, i => row_of(i + 1, @entries[i]))

fn row_of(number: Int, entry: ledger.Entry) -> Row {
  Row {
    number,
    place: entry.tap.place,
    angle: entry.tap.angle,
    strength: entry.tap.strength,
    cells: entry.cells,
    rotation: entry.rotation,
    is_blocked: entry.is_blocked,
    is_caught: entry.is_caught,
  }
}

// The order of the flicks is the turn, so no column sorts.
live columns = [
  ("number", "Flick"), ("place", "Place"), ("angle", "Angle"), ("strength", "Strength"),
  ("cells", "Cells"), ("rotation", "Turned"),
].map(((field, label)) => data_table.column(field, label, sortable: false))

// The keys can ask for a flick that's out of sight, or isn't there.
pub fn step_to(at: Int) {
  if not @can_choose or not (0 <= at < @rows.size) { return }
  choose(at)
  show_row(at)
}

fn choose(at: Int) {
  reworking.choose(game.current, at)
  hand.stop_aiming()
  Window.focus("slider-Place")
  Window.scroll_into_view("paper")
}

// `Window.scroll_to_row` would scroll the page too, and take the paper off a phone's screen.
fn show_row(at: Int) {
  box = document.element("div#flick-list")
  share = F64(at) / F64(max(1, @rows.size - 1))
  box.scroll_top = share * F64(box.scroll_height - box.client_height)
}

pub view FlickList() {
  live table = data_table.table(@rows, row => "{row.number}", @columns, is_paged: false)

  task show_the_gliding_flick {
    run while not replay.shown.is_resting()

    await next_draw()
    show_row(@rows.size - 1)
  }

  task show_where_the_turn_left_off {
    restart on game.sheet

    await next_draw()
    show_row(@rows.size - 1)
  }

  <data_table.Table
    table={@table}
    label="Flicks"
    empty="Your flicks will be listed here."
    cards={false}
    id="flick-list"
    class="flick-list"
  >
    view cell(row, field) {
      match field {
        "number" => {
          <button
            class="plain row-link"
            aria-label="Rework flick {row.number}"
            aria-current={@chosen_at == row.number - 1}
            disabled={not @can_choose}
            on.click={choose(row.number - 1)}
          >
            <Icon name={icons.pencil}/>"{row.number}"
          </button>
        }
        "place" => "{row.place}%"
        "angle" => "{row.angle}°"
        "strength" => "{row.strength}%"
        "cells" => {
          if row.is_blocked { <span class="blocked">"blocked "</span> }
          if row.is_caught { <span class="caught">"caught "</span> }
          "{row.cells.with_commas()}"
        }
        else => <Degrees rotation={row.rotation}/>
      }
    }
  </data_table.Table>
}
