import crc
import ./helpers/checks { check_ring }
import ./helpers/measuring { cuts_on }
import ./plate { Plate }

test "the border is a closed ring on its oval, and goes back to the pot" {
  var plate = Plate()
  plate.rule_border()
  check_ring(cuts_on(plate))
  expect plate.ink() == 51_200 and plate.print_ink() == 0

  plate.lift_border()
  expect plate.pot == 3_000_000 and plate.tiles.all(tile => tile.cuts.is_empty())
}

test "the border clears both layers from its way, and outlasts a wipe" {
  across = Cut {
    line: Line { number: 0, layer: :main, level: 0 },
    from: Point { x: 7680, y: 240 },
    to: Point { x: 7680, y: 294 },
    swell: Swell { from: 10, to: 10 },
  }

  crossing = Cut { ..across, line: Line { number: 1, layer: :crossing, level: 0 } }
  inside = Cut { ..across, from: Point { x: 7680, y: 400 }, to: Point { x: 7680, y: 454 } }
  var plate = Plate()
  for made in [across, crossing, inside] { expect plate.carve(made) == :carved }
  plate.rule_border()
  expect not plate.has(across) and not plate.has(crossing) and plate.has(inside)
  expect plate.carve(across) == :no_room and plate.carve(crossing) == :no_room
  expect plate.carve(Cut { ..inside, line: crossing.line }) == :carved

  plate.wipe()
  check_ring(cuts_on(plate))
}

test "a main cut that's inside the border, but within the clearance of it, is lifted too" {
  close = Cut {
    line: Line { number: 0, layer: :main, level: 0 },
    from: Point { x: 7680, y: 320 },
    to: Point { x: 7680, y: 374 },
    swell: Swell { from: 10, to: 10 },
  }

  crossing = Cut { ..close, line: Line { number: 1, layer: :crossing, level: 0 } }
  var plate = Plate()
  for made in [close, crossing] { expect encloses(made) and plate.carve(made) == :carved }
  plate.rule_border()
  expect not plate.has(close) and plate.has(crossing)
}

expect (inner_wide, inner_tall) == (6308, 7364) and reach == 7

// If this fails, the files that were saved with a border no longer open.
test "the border's cuts never change" {
  expect cut_at(0).stand_in() == (-1, :main, 0, 14_032, 7680, 14_032, 7734, 32, 32, -1000)
  expect crc.crc32(0, joints.map(joint => "{joint.x},{joint.y}").join(" ")) == 2_458_753_665
}
