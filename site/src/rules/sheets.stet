// The sheets that can be played, which differ in where their pins are.
import ./paper
import ./vector { Vector }

pub table Sheet | title: Str {
  first         | "Trio"
  gate          | "Gate"
  posts         | "Posts"
  alley         | "Alley"
  thicket       | "Thicket"
}

pub fn Sheet.pins(self) -> List<Vector> {
  // These are in cells from the middle of the paper.
  places: List<(Int, Int)> = match self {
    :first => [(-91, -119), (91, -119), (0, 38)]
    :gate => [(0, -15), (0, 15)]
    :posts => [(-55, -55), (55, -55), (-55, 55), (55, 55)]
    :alley => [(-80, -24), (0, -24), (80, -24), (-40, 24), (40, 24)]
    :thicket => [(-62, -38), (22, -84), (84, -26), (38, 46), (-48, 72), (-128, 58), (118, 96)]
  }

  places.map(((x, y)) => paper.middle + Vector { x: F64(x), y: F64(y) })
}
