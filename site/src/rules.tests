// Plays with the world at random, and then measures the plate with none of its own arithmetic.
import shading { Vec2, saturate, vec2 }
import ./cut { Cut, Layer, Point }
import ./lay { Pattern }
import ./subjects { Subject }
import ./tools { Tool }
import ./world { Settings, World }

// Places run from 0 to 255 across the whole note.
type Move =
  | drag(Tool, radius: u8, from: (u8, u8), to: (u8, u8))
  | spend(u8)
  | subject(Subject)
  | pattern(Pattern)
  | undo
  | wipe

fn on_note(place: (u8, u8)) -> Vec2 {
  vec2(F32(place.0), F32(place.1)) / 255 * vec2(1800, 1500) - vec2(420, 170)
}

fn play(edit bench: World, move: Move) {
  match move {
    :drag(tool, radius, from, to) => {
      bench.set(Settings { ..bench.settings, tool, brush_radius: 14 + Int(radius) * 186 / 255 })
      bench.handle(:press(on_note(from)))
      bench.step(4)
      bench.handle(:move(on_note(to)))
      bench.handle(:release)
    }
    :spend(share) =>
      bench.set(Settings { ..bench.settings, ink_percent: 3 + Int(share) * 97 / 255 })
    :subject(chosen) => bench.handle(:choose_subject(chosen))
    :pattern(chosen) => bench.handle(:choose_pattern(chosen))
    :undo => bench.handle(:undo)
    :wipe => bench.handle(:wipe)
  }

  for _ in 0..50 { bench.step(4) }
}

fn grains(point: Point) -> Vec2 { vec2(F32(point.x), F32(point.y)) }

fn distance_to(point: Vec2, made: Cut) -> F32 {
  (offset, span) = (point - grains(made.from), grains(made.to) - grains(made.from))
  (offset - span * saturate(offset.dot(span) / span.length_squared())).length()
}

// Only these are let off. A line has to keep the gap from the rest of itself.
fn are_neighbors(a: Cut, b: Cut) -> Bool {
  a.line == b.line and [a.from, a.to].count(end => end == b.from or end == b.to) == 1
}

fn forks(cuts: [Cut]) -> Int {
  var meetings = Map<(Layer, Point), Int>()
  for made in cuts {
    for end in [made.from, made.to] { meetings.get_or_insert((made.line.layer, end), 0) += 1 }
  }

  meetings.count((_, count) => count > 2)
}

fn narrowest_gap(cuts: [Cut]) -> F32 {
  from_left = cuts.sorted_by(made => made.from.x)
  var narrowest: F32 = 1000
  for k, a in from_left {
    for b in from_left[k + 1..] {
      if b.from.x > a.from.x + 150 { break }
      if (a.from.y - b.from.y).abs() > 150 { continue }
      if a.line.layer != b.line.layer or are_neighbors(a, b) { continue }
      for part in 0..=4 {
        narrowest = min(narrowest, distance_to(grains(a.from).mix(grains(a.to), F32(part) / 4), b))
      }
    }
  }

  narrowest
}

test "whatever a person does, the lines keep their gap and no ink is lost" (moves: [Move; 4]) {
  set_time_limit(5m)
  var bench = World()
  for move in moves { play(edit bench, move) }
  cuts = bench.engraver.plate.tiles.flat_map(tile => tile.cuts)
  expect narrowest_gap(cuts) >= 33 and forks(cuts) == 0
  expect cuts.sum(made => made.swell.from + made.swell.to) + bench.engraver.plate.pot == 3_000_000
}
