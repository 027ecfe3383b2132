fn cut_of(number: Int, from: (Int, Int), to: (Int, Int), layer: Layer = :main) -> Cut {
  Cut {
    line: Line { number, layer, level: 0 },
    from: Point { x: from.0, y: from.1 },
    to: Point { x: to.0, y: to.1 },
    swell: Swell { from: 10, to: 10 },
  }
}

const first = cut_of(1, (100, 100), (154, 100))

test "a cut can lie beside another at the clearance, and no nearer" {
  expect can_share_plate(first, cut_of(2, (100, 152), (154, 152)))
  expect not can_share_plate(first, cut_of(2, (100, 151), (154, 151)))
}

test "only a cut of the other layer can cross" {
  expect not can_share_plate(first, cut_of(2, (127, 73), (127, 127)))
  expect not can_share_plate(first, cut_of(1, (127, 73), (127, 127)))
  expect can_share_plate(first, cut_of(2, (127, 73), (127, 127), layer: :crossing))
}

test "only its own line can go on from a cut's end, and not back over it" {
  expect can_share_plate(first, cut_of(1, (154, 100), (208, 100)))
  expect not can_share_plate(first, cut_of(2, (154, 100), (208, 100)))
  expect not can_share_plate(first, cut_of(1, (154, 100), (100, 100)))
}

test "a line can bend at a joint, from either end, but not fold back beside itself" {
  expect can_share_plate(first, cut_of(1, (154, 100), (182, 146)))
  expect can_share_plate(first, cut_of(1, (100, 100), (46, 100)))
  expect can_share_plate(first, cut_of(1, (208, 100), (154, 100)))
  expect not can_share_plate(first, cut_of(1, (154, 100), (180, 147)))
  expect not can_share_plate(first, cut_of(1, (154, 100), (100, 101)))
}
