// The edge of a blot, as a path that both a canvas and an SVG can draw.
import ./blot { Blot }
import ./paper { Line, cells_across }

// A corner of a cell. The cell with the same numbers is below it and to its right.
data Corner { x: Int, y: Int }

// Filling the path covers exactly the stained cells.
pub fn of(blot: Blot) -> Text {
  loops(blot)
    .map(corners => "M" + corners.map(corner => "{corner.x} {corner.y}").join(" ") + "Z")
    .join("")
}

// There's a clockwise loop round each stain, and a counterclockwise one round each hole.
fn loops(blot: Blot) -> List<List<Corner>> {
  var found = List<List<Corner>>(), walked = Set<Corner>()
  for y in 0..cells_across {
    for x in 0..cells_across {
      if blot.has(x, y) and not is_inked(blot, x, y - 1) and not walked.has(Corner { x, y }) {
        found.push(walk(blot, Corner { x, y }, edit walked))
      }
    }
  }

  found
}

// Follows the edge with the ink on its right, setting off along the top of a cell, and returns the
// corners where it turned. It adds each cell whose top it follows to `walked`.
fn walk(blot: Blot, start: Corner, edit walked: Set<Corner>) -> List<Corner> {
  var turns = List<Corner>(), at = start, dx = 1, dy = 0
  loop {
    if dx == 1 { walked.add(at) }
    at = Corner { x: at.x + dx, y: at.y + dy }
    is_inked_left = is_inked(blot, at.x + (dx + dy - 1) / 2, at.y + (dy - dx - 1) / 2)
    is_inked_right = is_inked(blot, at.x + (dx - dy - 1) / 2, at.y + (dy + dx - 1) / 2)
    if is_inked_left or not is_inked_right {
      turns.push(at)
      (dx, dy) = if is_inked_left { (dy, -dx) } else { (-dy, dx) }
    }

    if at == start and dx == 1 { return turns }
  }
}

fn is_inked(blot: Blot, x: Int, y: Int) -> Bool {
  column = Line.of(x) else return false
  row = Line.of(y) else return false
  blot.has(column, row)
}
