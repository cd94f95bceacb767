import ./helpers { blot_of }
import ./paper { Patch }

test "a clean sheet has no outline" { expect of(Blot()) == "" }

test "a rectangle's outline goes round the outside of its cells" {
  blot = blot_of([Patch { left: 0, right: 2, top: 498, bottom: 499 }])
  expect of(blot) == "M3 498 3 500 0 500 0 498Z"
}

type Near = Int where 0 <= it < 7

test "the outline encloses as many cells as were counted, holes and all" (
  cells: [(Near, Near); 30],
) {
  var blot = Blot()
  for (x, y) in cells { blot.stain(x, y) }

  // This is the shoelace formula.
  var doubled_area = 0
  for corners in loops(blot) {
    for i, corner in corners {
      next = corners[(i + 1) % corners.size]
      doubled_area += corner.x * next.y - next.x * corner.y
    }
  }

  expect doubled_area == 2 * blot.area
}
