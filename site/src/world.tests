import ./burin
import ./helpers/driving { hold, run_for, settle }
import ./helpers/measuring { has_clay, has_clay_of, has_line_along }

const cheek = vec2(390, 460)

// How many cuts are out of place in a design, or the wrong width for it.
fn cuts_unlike(world: World, design: Design) -> Int {
  world.engraver.plate.tiles.sum(
    tile => tile.cuts.count(made => design.swell_for(made) != made.swell)
  )
}

test "each brush works the clay under it, and none beyond" {
  tool = each(Tool.raise, Tool.dent, Tool.smooth, Tool.darken)
  var world = World()
  (near, far) = (vec2(330, 480), vec2(330, 580))
  (before, beyond) = (world.design.relief.at(near), world.design.relief.at(far))
  hold(edit world, tool, near, 40)
  after = world.design.relief.at(near)
  expect world.design.relief.at(far) == beyond
  expect match tool {
    :raise => after.height > before.height + 30
    :dent => after.height < before.height - 30
    :smooth => after.slope.length() < before.slope.length() / 5
    else => after.stain > 0.7 and after.height == before.height
  }
}

test "a brush that has been let go does nothing" {
  var world = World()
  hold(edit world, :raise, cheek, 1)
  before = world.design.relief.at(cheek)
  world.handle(:move(cheek + 5))
  run_for(edit world, 10)
  expect world.design.relief.at(cheek) == before
}

test "a quick stroke leaves an even ridge" {
  var world = World()
  world.settings.brush_radius = 30
  world.handle(:press(vec2(150, 300)))
  world.handle(:move(vec2(150, 700)))
  world.handle(:release)
  for y in 350..650 {
    expect 7 < world.design.relief.at(vec2(150, F32(y))).height < 9
  }
}

test "a wiped plate waits for a tap, and the first line starts there" {
  var world = World()
  run_for(edit world, 200)
  world.handle(:wipe)
  run_for(edit world, 100)
  hold(edit world, :engrave, vec2(-200, 480), 10)
  expect world.engraver.plate.pot == supply

  hold(edit world, :engrave, cheek, 0)
  expect world.engraver.burins.size == 2
  expect world.engraver.burins.all(tip => (oval.place_of(tip.at) - cheek).length() < 4)
}

test "a tap at a steep edge, or just inside the rim, starts a line close by" {
  at = each(vec2(528, 698), vec2(306, 210), vec2(480, 15))
  var world = World()
  world.handle(:wipe)
  hold(edit world, :engrave, at, 0)
  expect world.engraver.burins.any(tip => (oval.place_of(tip.at) - at).length() < 8)
}

test "a tap on a busy plate starts a line there too" {
  var world = World()
  run_for(edit world, 900)
  newest = world.engraver.lines_started
  hold(edit world, :engrave, cheek, 0)
  expect world.engraver.burins.any(
    tip => tip.line.number == newest and (oval.place_of(tip.at) - cheek).length() < 4
  )
}

test "a second after a tap, no seed that still has room has been lost" {
  var world = World()
  run_for(edit world, each(60, 900))
  before = copy world.engraver.seedbed.waiting
  hold(edit world, :engrave, cheek, 60)
  lost = before.filter(
    seed => not world.engraver.seedbed.has_like(seed)
      and burin.has_room_at(seed, world.design, world.engraver.plate)
  )
  expect before.size > 100 and lost.size == 0
}

test "a brush picks the lamp up, and doesn't mark the clay under it" {
  var world = World()
  world.handle(:press(world.design.lamp + 10))
  world.handle(:move(cheek))
  world.handle(:release)
  expect world.design.lamp == cheek and world.relief_version == 0
}

test "blank clay is flat, and waits for a tap" {
  var world = World()
  world.handle(:choose_subject(:blank))
  run_for(edit world, 60)
  expect world.engraver.plate.pot == supply and world.design.relief.at(cheek).height == 0
}

test "a new pattern waits for a tap on blank clay, and on a wiped plate" {
  var world = World()
  world.handle(:choose_subject(:blank))
  world.handle(:choose_pattern(:waves))
  run_for(edit world, 600)
  expect world.engraver.plate.pot == supply and world.engraver.lines_started == 0

  hold(edit world, :raise, cheek, 30)
  hold(edit world, :engrave, cheek, 300)
  expect world.design.pattern == :waves and world.engraver.plate.ink() > 10_000
  expect cuts_unlike(world, world.design) == 0

  world.handle(:wipe)
  world.handle(:choose_pattern(:rings))
  run_for(edit world, 600)
  expect world.engraver.plate.pot == supply and world.engraver.lines_started == 0
  hold(edit world, :engrave, cheek, 300)
  expect world.design.pattern == :rings and world.engraver.plate.ink() > 10_000
}

test "left alone, it swings the lamp and goes on to the next subject, and a hover doesn't stop it" {
  set_time_limit(5m)
  var world = World()
  var farthest: F32 = 0
  world.handle(:move(cheek))
  while world.subject == :portrait and world.now < 5000 {
    world.step()
    farthest = max(farthest, (world.design.lamp - lamp_home).length())
  }

  expect world.subject == :hills and world.design.pattern == :waves
  expect farthest > 300 and (world.design.lamp - lamp_home).length() < 1
}

test "the tour shows seven prints and then begins again, and uses no Undo step" {
  set_time_limit(5m)
  var world = World(), shown = List<(Subject, Pattern)>()
  while shown.size < 8 and world.now < 40_000 {
    world.step()
    showing = (world.subject, world.design.pattern)
    if shown.last() != showing { shown.push(showing) }
  }

  expect shown == [
    (:portrait, :ruled),
    (:hills, :waves),
    (:shell, :rings),
    (:fruit, :ruled),
    (:portrait, :rings),
    (:shell, :ruled),
    (:fruit, :waves),
    (:portrait, :ruled),
  ]
  expect not world.can_undo()
}

test "once it has been touched, it never replaces a person's work" {
  set_time_limit(5m)
  var world = World()
  hold(edit world, :raise, cheek, 1)
  run_for(edit world, 5000)
  expect world.subject == :portrait and world.design.lamp == lamp_home
}

test "undo takes back a change of subject, and then a whole stroke" {
  var world = World()
  untouched = world.design.relief.at(cheek)
  hold(edit world, :raise, cheek, 20)
  raised = world.design.relief.at(cheek)
  world.handle(:choose_subject(:shell))
  world.handle(:undo)
  expect world.subject == :portrait and world.design.relief.at(cheek) == raised
  world.handle(:undo)
  expect world.design.relief.at(cheek) == untouched and not world.can_undo()
}

test "Undo takes back the last twelve strokes, and no more" {
  var world = World()
  world.handle(:choose_subject(:blank))
  hold(edit world, :raise, vec2(240, 480), 5)
  after_first = copy world.design.relief
  for k in 1..13 { hold(edit world, :raise, vec2(240 + 40 * F32(k), 480), 5) }
  for _ in 0..12 {
    expect world.can_undo() and not has_clay(world, after_first)
    world.handle(:undo)
  }

  expect not world.can_undo() and world.subject == :blank and has_clay(world, after_first)
}

const margin = vec2(-300, 800)

test "clicks in the margin change no clay, and use no Undo step" {
  var world = World()
  hold(edit world, :raise, margin, 2)
  expect not world.can_undo() and has_clay_of(world, :portrait)

  world.handle(:choose_subject(:fruit))
  for _ in 0..12 { hold(edit world, :raise, margin, 2) }
  world.handle(:undo)
  expect has_clay_of(world, :portrait)
}

test "a stroke that runs in from the margin is one step, even if it goes out and comes back" {
  var world = World()
  world.handle(:press(margin))
  for at in [oval.center, margin, cheek][..each(1, 3)] {
    world.handle(:move(at))
    run_for(edit world, 5)
  }

  world.handle(:release)
  expect not has_clay_of(world, :portrait)
  world.handle(:undo)
  expect has_clay_of(world, :portrait) and not world.can_undo()
}

test "an undo or a change of subject in the middle of a stroke ends the stroke" {
  (input, subject) =
    each((Input.undo, Subject.portrait), (Input.choose_subject(:shell), Subject.shell))
  var world = World()
  world.handle(:press(cheek))
  run_for(edit world, 30)
  world.handle(input)
  run_for(edit world, 30)
  world.handle(:release)
  expect world.design.relief.at(cheek) == subject.sculpt().at(cheek)
}

// The lines are judged by a copy of the design from before the change, and not by the undone one.
test "after an undo, the lines grow back over the old clay" {
  set_time_limit(5m)
  var world = World()
  world.set(Settings { brush_radius: 150 })
  settle(edit world, most_steps: 4000)
  (design, printed) = (copy world.design, copy world.engraver.plate.tiles)
  match each(some(Tool.raise), some(Tool.darken), none) {
    some(tool) => hold(edit world, tool, cheek, 100)
    none => world.handle(:choose_subject(:shell))
  }

  settle(edit world, most_steps: 4000)
  expect cuts_unlike(world, design) > 1000
  version = world.relief_version
  world.handle(:undo)
  settle(edit world, most_steps: 4000)
  expect cuts_unlike(world, design) == 0 and world.relief_version > version

  // Sowing doesn't reach every short stretch at a steep edge, so a few cuts don't come back.
  cuts = printed.flat_map(tile => tile.cuts)
  expect cuts.count(made => not has_line_along(world, made)) < cuts.size / 400
  before = printed.sum(tile => tile.ink)
  expect (world.engraver.plate.ink() - before).abs() < before / 500
}

test "after blank clay is undone, the print grows back" {
  var world = World()
  run_for(edit world, 200)
  world.handle(:choose_subject(:blank))
  run_for(edit world, 60)
  world.handle(:undo)
  run_for(edit world, 400)
  expect world.engraver.plate.ink() > 100_000
}

test "a print still grows if a brush takes the clay from under its first line" {
  var world = World()
  world.set(Settings { brush_radius: 200 })
  hold(edit world, :raise, first_tap, 60)
  run_for(edit world, 400)
  expect world.engraver.plate.ink() > 100_000
}

test "a tap still makes a line when the ink is spent" {
  var world = World()
  world.set(Settings { ink_percent: 3 })
  run_for(edit world, 900)
  expect not world.engraver.has_ink_to_spare()

  // A later line may retrace the tap's, so its cuts are counted by their contour.
  hold(edit world, :engrave, vec2(400, 80), 0)
  level = world.engraver.burins[0].line.level
  expect main_cuts_on(world, level) == 0
  run_for(edit world, 60)
  expect main_cuts_on(world, level) > 80
  settle(edit world, most_steps: 4000)
  expect main_cuts_on(world, level) > 80
}

fn main_cuts_on(world: World, level: Int) -> Int {
  world.engraver.plate.tiles.sum(
    tile => tile.cuts.count(made => made.line.layer == :main and made.line.level == level)
  )
}

fn tiles_out_of_date(world: World) -> Int {
  var count = 0
  for tile, ink in world.engraver.seedbed.wanted {
    if ink != world.design.ink_wanted(tile) { count += 1 }
  }

  count
}

// Running out of ink asks for a new review, which mustn't put the measuring back.
test "every tile's need follows the lamp within 54 frames, even while it's held" {
  var world = World()
  world.set(Settings { tool: :lamp, ink_percent: each(3, 100) })
  run_for(edit world, 415)
  world.handle(:press(vec2(900, 800)))
  world.step()
  expect tiles_out_of_date(world) > 900
  run_for(edit world, 53)
  expect tiles_out_of_date(world) == 0
}

test "while a brush is held, the needs away from it catch up within 160 frames" {
  var world = World()
  hold(edit world, :lamp, vec2(900, 800), 0)
  expect tiles_out_of_date(world) > 900
  world.settings.brush_radius = 14
  hold(edit world, :darken, cheek, 160)
  for tile, ink in world.engraver.seedbed.wanted {
    expect ink == world.design.ink_wanted(tile) or oval.tiles_around(cheek, 20).has(tile)
  }
}

// Under a lamp that's overhead, blank clay is covered in hairlines, which all want to swell at
// once.
test "the plate never holds more than the allowance while the shade deepens" {
  set_time_limit(120s)
  (tool, at) = each((Tool.lamp, vec2(1380, 1010)), (Tool.darken, cheek), (Tool.dent, cheek))
  var world = World()
  world.set(Settings { brush_radius: 200, ink_percent: 5 })
  world.handle(:choose_subject(:blank))
  hold(edit world, :lamp, oval.center + vec2(0, -100), 60)
  hold(edit world, :engrave, cheek, 0)
  settle(edit world, most_steps: 4000)

  world.settings.tool = tool
  world.handle(:press(at))
  for _ in 0..120 {
    world.step()
    expect world.engraver.plate.ink() <= 150_000
  }

  // The lines that are left have swollen as far as they should, and all the allowance is used.
  // The dent is shallow enough for the print to get over 60% of what it wants, so that one is
  // finer.
  world.handle(:release)
  settle(edit world, most_steps: 4000)
  if tool == :dent {
    expect 150_000 < world.engraver.seedbed.all_wanted() < 250_000
    expect 145_500 <= world.engraver.plate.ink() <= 150_000
  } else {
    expect 148_000 < world.engraver.plate.ink() <= 150_000 and cuts_unlike(world, world.design) == 0
  }
}

test "if the slider is pulled down as the shade deepens, the ink only falls until it fits" {
  set_time_limit(120s)
  var world = World()
  run_for(edit world, 1200)
  world.set(Settings { tool: :lamp, ink_percent: 10 })
  world.handle(:press(vec2(1380, 1010)))
  expect world.engraver.plate.ink() > 1_500_000
  for _ in 0..100 {
    before = world.engraver.plate.ink()
    world.step()
    expect world.engraver.plate.ink() <= max(before, 300_000)
  }

  expect world.engraver.plate.ink() <= 300_000
  world.handle(:release)
  settle(edit world, most_steps: 4000)
  expect 298_000 < world.engraver.plate.ink() <= 300_000 and cuts_unlike(world, world.design) == 0
}
