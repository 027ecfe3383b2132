import ./cut { Layer, Line, Point, Width }

fn level_cut(number: Int, x: Int, y: Int, width: Width, layer: Layer = :main) -> Cut {
  Cut {
    line: Line { number, layer, level: 0 },
    from: Point { x, y },
    to: Point { x: x + 54, y },
    swell: Swell { from: width, to: width },
  }
}

test "ink goes from the pot into a cut, and back" {
  var plate = Plate()
  expect plate.carve(level_cut(1, 100, 100, 20)) == :carved
  expect plate.ink() == 40 and plate.pot == supply - 40
  plate.reswell(0, 0, Swell { from: 30, to: 45 })
  expect plate.ink() == 75 and plate.pot == supply - 75
  plate.lift_where(0, made => made.line.number == 2)
  expect plate.ink() == 75
  plate.lift_where(0, made => made.line.number == 1)
  expect plate.ink() == 0 and plate.pot == supply
}

test "a cut is crowded by one in the next tile" {
  var plate = Plate()
  expect plate.carve(level_cut(1, 380, 380, 20)) == :carved
  expect plate.carve(level_cut(2, 460, 390, 20)) == :no_room
  expect plate.carve(level_cut(2, 460, 390, 20, layer: :crossing)) == :carved
}

test "a line can't fork, even into branches that are as far apart as they can be" {
  var plate = Plate()
  stem = level_cut(1, 100, 100, 20)
  expect plate.carve(stem) == :carved
  expect plate.carve(Cut { ..stem, from: stem.to, to: Point { x: 182, y: 146 } }) == :carved
  expect plate.carve(Cut { ..stem, from: stem.to, to: Point { x: 182, y: 54 } }) == :no_room
}

test "the pot runs dry before the plate is black" {
  var plate = Plate(), last = Outcome.carved
  for row in 0..200 {
    for column in 0..100 {
      last = plate.carve(level_cut(row, column * 150, row * 60, 120))
    }
  }

  expect last == :dry and plate.pot < 240
}
