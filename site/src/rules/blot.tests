import ./helpers { blot_of }
import ./paper { Patch }

test "cells that two patches share are counted once" {
  first = Patch { left: 10, right: 13, top: 20, bottom: 22 }
  second = Patch { left: 12, right: 14, top: 22, bottom: 23 }
  expect blot_of([first]).area == 12 and blot_of([first, second]).area == 16

  blot = blot_of([first, second, Patch { left: 11, right: 12, top: 20, bottom: 21 }])
  expect blot.area == 16
  expect blot.has(14, 23) and not blot.has(14, 21) and not blot.has(23, 14)
}

test "the whole paper can be stained" {
  expect blot_of([Patch { left: 0, right: 499, top: 0, bottom: 499 }]).area == 250_000
}
