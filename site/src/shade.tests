// Shapes the clay by hand, and looks for shade that the finished print has left bare.
import shading { Vec2, direction, vec2 }
import ./cut { Layer }
import ./helpers/checks { check_shade }
import ./helpers/driving { drag, hold, settle, without_tour }
import ./helpers/measuring { bare_shade, cuts_of, fresh_needs, most_lines_missing, one_percent }
import ./lay { Pattern }
import ./oval { place_of }
import ./print_file { file_of, work_in }
import ./report { Report }
import ./subjects { Subject }
import ./tiles
import ./tools { Tool }
import ./world { Settings, World }

fn blank_clay() -> World {
  var world = without_tour()
  world.handle(:choose_subject(:blank))
  world
}

// It takes two seconds.
fn stroke(edit world: World, tool: Tool, from: Vec2, to: Vec2) {
  world.set(Settings { ..world.settings, tool })
  drag(edit world, from, to, 120)
}

fn engrave_from(edit world: World, tap: Vec2) {
  hold(edit world, :engrave, tap, 0)
  settle(edit world)
}

fn has_line_near(world: World, layer: Layer, at: Vec2) -> Bool {
  cuts_of(world).any(
    made => made.line.layer == layer
      and made.swell.ink() > 0
      and (place_of(made.from) - at).length() <= 12
  )
}

fn with_ridge() -> World {
  var world = blank_clay()
  for _ in 0..8 { stroke(edit world, :raise, vec2(30, 655), vec2(930, 305)) }
  world
}

test "one tap engraves both sides of a ridge that runs along the lines, and its shadow" {
  set_time_limit(5m)
  var world = with_ridge()
  for tap in [vec2(300, 200), vec2(480, 800)] {
    engrave_from(edit world, tap)
    expect Report.of(world).stage == :finished and Report.of(world).percent_on_plate >= 64
    for at in [vec2(520, 928), vec2(780, 708), vec2(300, 200)] {
      expect has_line_near(world, :main, at)
    }

    expect Layer.all.all(layer => has_line_near(world, layer, vec2(500, 540)))
    world.handle(:wipe)
  }
}

test "on short ink, the ground is evenly lined on both sides of the ridge" {
  set_time_limit(5m)
  (ink_percent, most_missing) = each((45, 0), (35, 3))
  var world = with_ridge()
  world.set(Settings { ink_percent })
  engrave_from(edit world, vec2(300, 200))
  expect most_lines_missing(world) <= most_missing
  expect world.engraver.plate.ink() >= ink_percent * one_percent * 97 / 100
}

fn with_dent(brush_radius: Int, seconds: Int) -> World {
  var world = blank_clay()
  world.handle(:choose_pattern(:rings))
  world.set(Settings { brush_radius })
  hold(edit world, :dent, vec2(480, 480), seconds * 60)
  world
}

test "a dent in the middle of Rings has main lines all through its shade" {
  set_time_limit(5m)
  (brush_radius, seconds, places, percent) = each(
    (200, 7, [vec2(388, 392), vec2(352, 512)], 54),
    (90, 5, [vec2(444, 460), vec2(424, 496)], 48),
  )
  var world = with_dent(brush_radius, seconds)
  engrave_from(edit world, vec2(450, 760))
  expect places.all(at => has_line_near(world, :main, at))
  expect Report.of(world).stage == :finished
  expect (Report.of(world).percent_on_plate - percent).abs() <= 2
}

test "a tap where the dent has no contours starts a line there, and the whole print grows from it" {
  set_time_limit(5m)
  var world = with_dent(200, 7)
  hold(edit world, :engrave, vec2(388, 392), 0)
  expect world.engraver.burins.any(tip => (place_of(tip.at) - vec2(388, 392)).length() < 4)
  settle(edit world)
  check_shade(world)
}

test "a filled dent opens as it was saved, and its infill goes when the dent is undone" {
  set_time_limit(5m)
  var world = with_dent(200, 7), opened = without_tour()
  engrave_from(edit world, vec2(450, 760))
  expect infill_cuts(world) > 1000
  expect opened.open(work_in(file_of(world.save()))) and infill_cuts(opened) == infill_cuts(world)

  world.handle(:undo)
  settle(edit world)
  expect infill_cuts(world) == 0 and most_lines_missing(world) == 0
}

fn infill_cuts(world: World) -> Int {
  cuts_of(world).count(made => lay.course_of(made.line.level) == :infill)
}

test "each subject is finished in each pattern, with lines in all its shade and ink to spare" {
  set_time_limit(5m)
  (subject, percent) =
    each((Subject.portrait, 84), (Subject.shell, 82), (Subject.fruit, 77), (Subject.hills, 86))
  var world = without_tour()
  world.handle(:choose_pattern(each(Pattern.all)))
  world.handle(:choose_subject(subject))
  settle(edit world, most_steps: 4000)
  check_shade(world)
  wanted = world.engraver.seedbed.wanted.sum(ink => Int(ink))
  expect world.engraver.has_ink_to_spare()
  expect (world.engraver.plate.ink() - wanted).abs() < wanted / 20
  expect (world.engraver.plate.ink() - percent * one_percent).abs() <= one_percent

  // Their lines still follow the clay.
  expect infill_cuts(world) < cuts_of(world).size / 1000
}

// These are the lamps under which the widths round the farthest.
test "a pale print is within 1.2% of the pot of what it wants" {
  set_time_limit(5m)
  var world = blank_clay()
  hold(edit world, :lamp, vec2(480, each(F32(337), F32(320), F32(296), F32(184))), 0)
  engrave_from(edit world, vec2(450, 760))
  wanted = fresh_needs(world.design).sum(ink => Int(ink))
  expect (world.engraver.plate.ink() - wanted).abs() <= 36_000
}

test "with Border on, a print whose shade is all round the rim only falls short beside the border" {
  set_time_limit(5m)
  var world = blank_clay()
  world.set(Settings { brush_radius: each(60, 120), has_border: true })
  hold(edit world, :lamp, oval.center, 0)
  for k in 0..100 {
    hold(edit world, :darken, oval.center + direction(F32(k) * 0.0628) * oval.radii, 40)
  }

  engrave_from(edit world, vec2(450, 760))
  expect bare_shade(world).first() is none
  inner = List
    .filled_by(1600, tile => tile)
    .filter(tile => oval.distance(place_of(tiles.corner_of(tile)) + 12) < -24)
  wanted = inner.sum(tile => Int(world.design.ink_wanted(tile)))
  ink = inner.sum(tile => Int(world.engraver.plate.tiles[tile].ink))
  expect wanted > 300_000 and (ink - wanted).abs() <= wanted / 20
}

// Places run from 0 to 255 round the oval, and then from its center to its rim.
type Place = (u8, u8)

fn in_oval(place: Place) -> Vec2 {
  oval.center + direction(F32(place.0) / 256 * 6.2832) * oval.radii * (F32(place.1) / 256)
}

type Brush = fine | small | usual | large | largest
type Repeats = Int where 1 <= it <= 10

// Lines have the most trouble with a slope that runs along them. So a ridge may follow ruled lines
// or waves, and a held brush may be in the middle of the rings.
type Shape =
  | held_at(Place)
  | held_in_middle
  | along_ruled_lines(Place)
  | along_waves(Place)
  | between(Place, Place)

data Shaping { is_raised: Bool, brush: Brush, shape: Shape, repeats: Repeats }

fn shape(edit world: World, shaping: Shaping) {
  tool = if shaping.is_raised { Tool.raise } else { Tool.dent }
  world.set(Settings { ..world.settings, brush_radius: [14, 40, 90, 140, 200][Int(shaping.brush)] })
  (from, to) = match shaping.shape {
    :held_at(place) => (in_oval(place), in_oval(place))
    :held_in_middle => (oval.center, oval.center)
    :along_ruled_lines(place) =>
      (in_oval(place) - vec2(900, -350), in_oval(place) + vec2(900, -350))
    :along_waves(place) => (in_oval(place) - vec2(900, 0), in_oval(place) + vec2(900, 0))
    :between(start, end) => (in_oval(start), in_oval(end))
  }

  for _ in 0..shaping.repeats { stroke(edit world, tool, from, to) }
}

test "whatever the clay and wherever the tap, a whole print has lines in all its shade" (
  pattern: Pattern,
  shapings: [Shaping; 2],
  tap: Place,
  has_border: Bool,
) {
  set_time_limit(5m)
  var world = blank_clay()
  world.handle(:choose_pattern(pattern))
  world.set(Settings { has_border })

  // Out here, no stroke or tap picks the lamp up.
  hold(edit world, :lamp, vec2(60, 100), 0)
  for shaping in shapings { shape(edit world, shaping) }
  engrave_from(edit world, in_oval(tap))
  check_shade(world)
}
