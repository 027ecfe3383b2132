import ./cut { Cut, Line, Swell }

const left = Seed { at: Point { x: 100, y: 300 }, layer: :main, level: 3 }
const right = Seed { at: Point { x: 500, y: 300 }, layer: :main, level: 3 }

fn two_seeds() -> Seedbed {
  var seedbed = Seedbed()
  seedbed.want(0, 500)
  seedbed.want(1, 450)
  seedbed.sow(right)
  seedbed.sow(left)
  seedbed
}

test "the seed in the darker tile goes first" {
  var seedbed = two_seeds()
  expect seedbed.take_neediest(Plate()) == left
  expect seedbed.take_neediest(Plate()) == right
  expect seedbed.take_neediest(Plate()) is none
}

test "ink that's already in a tile counts against its seeds" {
  var seedbed = two_seeds(), inked = Plate()
  _ = inked.carve(Cut {
    line: Line { number: 1, layer: :main, level: 1 },
    from: Point { x: 100, y: 100 },
    to: Point { x: 154, y: 100 },
    swell: Swell { from: 30, to: 30 },
  })

  expect seedbed.take_neediest(inked) == right
}

test "a tile keeps one seed for a contour, and can have another once that has gone" {
  var seedbed = two_seeds()
  twin = Seed { ..left, at: Point { x: 200, y: 300 } }
  seedbed.sow(twin)
  expect seedbed.waiting == [right, left]
  _ = seedbed.take_neediest(Plate())
  seedbed.sow(twin)
  expect seedbed.waiting == [right, twin]
}
