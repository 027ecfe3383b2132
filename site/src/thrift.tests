import ./cut { Cut, Line, Point, Swell, Width }
import ./helpers/measuring { cuts_on }

type Number = Int where 0 <= it <= 5
type Cuts = List<(Number, Width)> where it.size <= 30

// These are in the order of the marks on a ruler, from the longest.
const levels = [0, 512, 32, 16, 8, 4]

test "whole contours are lifted, the last ranked first, and no more than it takes" (
  cuts: Cuts,
  tens: u8,
) {
  var plate = Plate()
  for k, (number, width) in cuts {
    expect plate.carve(Cut {
      line: Line { number, layer: :main, level: levels[number] },
      from: Point { x: 100, y: k * 150 },
      to: Point { x: 154, y: k * 150 },
      swell: Swell { from: width, to: width },
    }) == :carved
  }

  amount = 1 + Int(tens) * 10
  var kept = copy cuts, returned = 0
  for last in reverse 0..=5 {
    if returned >= amount { break }
    returned += kept.sum(((number, width)) => if number == last { 2 * width } else { 0 })
    kept = kept.filter(((number, _)) => number != last)
  }

  var ration = Ration()
  reclaim(edit plate, edit ration, amount)
  left = cuts_on(plate).sorted_by(made => made.from.y)
  expect left.map(made => (made.line.number, made.swell.from))
    == kept.map(((number, width)) => (Int(number), width))
}
