import ./border
import ./cut { Line, Point, Swell, Width }
import ./helpers/driving { settle }
import ./helpers/measuring { cuts_of }
import ./helpers/playing { Move, play }
import ./helpers/svg_reading { area_of, check_picture, is_inked, shapes_in }
import ./world { World }

// A level line from (400, 480), with a joint every 3.375 units, at which it has these widths.
fn level_line(widths: [Width]) -> List<Cut> {
  List.filled_by(widths.size - 1, k => Cut {
    line: Line { number: 0, layer: :main, level: 0 },
    from: Point { x: 6400 + 54 * k, y: 7680 },
    to: Point { x: 6454 + 54 * k, y: 7680 },
    swell: Swell { from: widths[k], to: widths[k + 1] },
  })
}

test "a bare plate has two empty groups" {
  expect groups_of([]) == `<g id="main" fill="#0f2420"></g><g id="crossing" fill="#0f2420"></g>`
}

test "an outline swells, tapers and flicks, and has a round end" {
  cuts = level_line(List.filled(60, 32) + [64, 16, 4, 4, 0])
  [shape] = shapes_in(groups_of(cuts), :main) else panic("it isn't one outline")

  // Halfway along a hairline, its flick is 1.875 times its width.
  for (joints, half_width) in [(30.0, 1.0), (60.0, 2.0), (60.5, 1.25), (62.5, 0.234)] {
    for side in [-1.0, 1.0] {
      expect is_inked(shape, 400 + joints * 3.375, 480 + side * (half_width - 0.01))
      expect not is_inked(shape, 400 + joints * 3.375, 480 + side * (half_width + 0.01))
    }
  }

  expect not is_inked(shape, 400 + 63 * 3.375, 480.01)
  expect is_inked(shape, 399.1, 480) and not is_inked(shape, 399.1, 480.9)
}

test "a stretch is one outline, whichever way its cuts run, and a gap makes it two" {
  var cuts = level_line([20, 20, 20, 20, 20, 20])
  cuts[1] = Cut { ..cuts[1], from: cuts[1].to, to: cuts[1].from }
  cuts.swap(0, 3)
  expect shapes_in(groups_of(cuts), :main).size == 1
  cuts.remove(2)
  expect shapes_in(groups_of(cuts), :main).size == 2
}

test "a closed ring is one outline, with a hole in it" {
  joints = List.filled_by(25, k => Point {
    x: 7680 + (207 * (F64(k % 24) * 0.2618).cos()).round().to_int_clamped(),
    y: 7680 + (207 * (F64(k % 24) * 0.2618).sin()).round().to_int_clamped(),
  })

  cuts =
    List.filled_by(24, k => Cut { ..level_line([20, 20])[0], from: joints[k], to: joints[k + 1] })
  [shape] = shapes_in(groups_of(cuts), :main) else panic("it isn't one outline")
  expect not is_inked(shape, 480, 480)
  expect joints.all(joint => is_inked(shape, F64(joint.x) / 16, F64(joint.y) / 16))
  check_picture(groups_of(cuts), cuts)
}

// The stubs' round ends would add too much area, so they're drawn thinner.
test "the border is one ring that's 2 units wide all round, whatever else is in its layer" {
  stubs = List.filled_by(each(0, 70), k => Cut {
    ..level_line([120, 120])[0],
    from: Point { x: 6400, y: 2000 + 150 * k },
    to: Point { x: 6454, y: 2000 + 150 * k },
  })

  cuts = stubs + List.filled_by(border.cut_count, index => border.cut_at(index))
  svg = groups_of(cuts)
  check_picture(svg, cuts)
  shapes = shapes_in(svg, :main)
  expect shapes.size == stubs.size + 1 and shapes_in(svg, :crossing).is_empty()
  ring = shapes.max_by(shape => shape.size) else panic("there's no outline")
  expect (area_of([ring]) / 5410 - 1).abs() < 0.005 and not is_inked(ring, 480, 480)
  for k in 0..3000 {
    (across, down) = ((F64(k) * 0.0020944).cos(), (F64(k) * 0.0020944).sin())
    for out in [-1.1, -0.9, 0.0, 0.9, 1.1] {
      (x, y) = (480 + (397 + out) * across, 480 + (463 + out) * down)
      expect is_inked(ring, x, y) == (out.abs() < 1)
    }
  }
}

type Widths = List<Width> where 2 <= it.size <= 5

// The second place is along the very top of the oval, which hides half of the line's width.
test "even a single stub shows the area of its ink, also at the rim" (widths: Widths) {
  y = each(7680, 230)
  cuts = level_line(widths).map(made => Cut {
    ..made,
    from: Point { x: made.from.x + 1200, y },
    to: Point { x: made.to.x + 1200, y },
  })

  check_picture(groups_of(cuts), cuts)
}

test "the finished portrait has 220,900 square units of main ink and 43,700 of crossing, in under 1,500 outlines" {
  set_time_limit(5m)
  var world = World()
  settle(edit world, most_steps: 4000)
  svg = groups_of(cuts_of(world))
  (main, crossing) = (shapes_in(svg, :main), shapes_in(svg, :crossing))
  expect main.size + crossing.size < 1500
  expect (area_of(main) / 220_900 - 1).abs() < 0.03
    and (area_of(crossing) / 43_700 - 1).abs() < 0.03
  check_picture(svg, cuts_of(world))
}

// How far a place is from the middle of a cut, and how far along the cut it is.
fn measured_from(made: Cut, x: F64, y: F64) -> (F64, F64) {
  (dx, dy) = (F64(made.to.x - made.from.x) / 16, F64(made.to.y - made.from.y) / 16)
  (ox, oy) = (x - F64(made.from.x) / 16, y - F64(made.from.y) / 16)
  along = ((ox * dx + oy * dy) / (dx * dx + dy * dy)).clamp(0, 1)
  ((ox - dx * along).hypot(oy - dy * along), along)
}

// How far outside the ink a place is, as the loupe draws it. It's negative inside.
fn distance_from_ink(cuts: [Cut], x: F64, y: F64) -> F64 {
  var least = 100.0
  for made in cuts {
    (distance, along) = measured_from(made, x, y)
    width = (F64(made.swell.from) * (1 - along) + F64(made.swell.to) * along) / 16
    t = ((0.75 - width) / 0.4).clamp(0, 1)
    flick = 1 + (30 * (along * (1 - along)).powi(2) - 1) * t * t * (3 - 2 * t)
    least = min(least, distance - width * flick / 2)
  }

  least
}

test "all over the face, the picture has ink just where the loupe does" {
  set_time_limit(5m)
  var world = World()
  settle(edit world, most_steps: 4000)
  svg = groups_of(cuts_of(world))
  for layer in Layer.all {
    shapes = shapes_in(svg, layer)
    var inked = 0
    for row in 0..20 {
      y = 250 + F64(row) * 23.7
      cuts = cuts_of(world)
        .filter(made => made.line.layer == layer and (F64(made.from.y) / 16 - y).abs() < 8)
      near = shapes.filter(shape => shape.any(corner => (corner.1 - y).abs() < 4))
      for column in 0..100 {
        x = 250 + F64(column) * 4.3
        distance = distance_from_ink(cuts, x, y)
        if distance.abs() < 0.1 { continue }
        expect near.any(shape => is_inked(shape, x, y)) == (distance < 0)
        if distance < 0 { inked += 1 }
      }
    }

    expect inked > 100
  }
}

type Frames = Int where 0 <= it <= 30

test "whatever a person does, the picture has the area of ink that the plate has" (
  move: Move,
  frames: Frames,
) {
  set_time_limit(5m)
  var world = World()
  for _ in 0..frames { world.step(4) }
  check_picture(groups_of(cuts_of(world)), cuts_of(world))
  play(edit world, move)
  check_picture(groups_of(cuts_of(world)), cuts_of(world))
}
