// What the tests of the rules share.
import ./blot { Blot }
import ./paper { Patch }

pub fn blot_of(patches: [Patch]) -> Blot {
  var blot = Blot()
  for patch in patches {
    for row in patch.top..=patch.bottom {
      for column in patch.left..=patch.right { blot.stain(column, row) }
    }
  }

  blot
}
