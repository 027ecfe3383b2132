// Saves the work at all sorts of moments, and opens it in another world.
import shading { vec2 }
import ./helpers/checks { check_border, check_next_lines, check_only_border, check_short_ink }
import ./helpers/driving {
  after_steps, drag_lamp, hold, run_for, settle, settle_by, turn_border, without_tour,
}
import ./helpers/measuring {
  cuts_of, fresh_needs, has_clay_of, most_lines_missing, one_percent, print_of,
}
import ./helpers/playing { Move, play }
import ./oval
import ./print_file { file_of, work_in }
import ./report { Report }
import ./tools { Tool }
import ./world { Settings, World }

// These are too large to print when a test fails.
fn has_same_print(a: World, b: World) -> Bool {
  a.design == b.design
    and a.subject == b.subject
    and a.settings.ink_percent == b.settings.ink_percent
    and a.settings.has_border == b.settings.has_border
    and a.engraver.lines_started == b.engraver.lines_started
    and a.engraver.plate.pot == b.engraver.plate.pot
    and cuts_of(a) == cuts_of(b)
}

fn open_on(edit world: World, edit saved: World) {
  expect world.open(work_in(file_of(saved.save())))
  expect has_same_print(world, saved)
}

fn reopened(edit saved: World) -> World {
  var world = after_steps(30)
  open_on(edit world, edit saved)
  world
}

fn percent_on_plate(world: World) -> Int { Report.of(world).percent_on_plate }

test "a hill in waves on short ink comes back exactly, stays at rest, and can then be finished" {
  set_time_limit(5m)
  var saved = World()
  saved.handle(:choose_subject(:blank))
  saved.handle(:choose_pattern(:waves))
  hold(edit saved, :raise, oval.center, 60)
  hold(edit saved, :darken, vec2(470, 470), 20)
  hold(edit saved, :lamp, vec2(825, 175), 1)
  saved.set(Settings { ink_percent: 20 })
  hold(edit saved, :engrave, oval.center, 1)
  settle(edit saved)

  var world = World()
  world.set(Settings { tool: :dent, brush_radius: 33 })
  open_on(edit world, edit saved)
  expect world.settings == Settings { tool: :dent, brush_radius: 33, ink_percent: 20 }
  run_for(edit world, 600)
  expect has_same_print(world, saved) and Report.of(world).stage == :spent

  world.set(Settings { ink_percent: 100 })
  settle(edit world)
  expect most_lines_missing(world) == 0 and Report.of(world).stage == :finished
}

test "a print saved after ten seconds goes on from its tips and its seeds, and ends the tour" {
  set_time_limit(5m)
  var saved = after_steps(600), world = World()
  expect 21 <= percent_on_plate(saved) <= 23
  run_for(edit world, 2400)
  open_on(edit world, edit saved)
  expect world.engraver.seedbed.waiting == saved.engraver.seedbed.waiting
  expect world.engraver.burins.size > 30
  expect world.engraver.burins.all(
    tip => saved.engraver.burins.any(other => other.line == tip.line and other.at == tip.at)
  )

  var checked = 0
  settle_by(edit world, 8000 - world.now, (edit running) => {
    checked += check_next_lines(running)
    running.step(4)
  })

  expect checked > 100 and 83 <= percent_on_plate(world) <= 85 and most_lines_missing(world) == 0
  run_for(edit world, 1500)
  expect world.subject == :portrait and world.design.lamp == saved.design.lamp
}

test "a print that was saved over its allowance opens, and then comes down to it" {
  set_time_limit(5m)
  percent = each(10, 70)
  var saved = after_steps(2400)
  saved.set(Settings { ink_percent: percent })
  var work = saved.save(), world = World()

  // A file can't stay over it by saying that it's at rest.
  work.progress.is_at_rest = each(false, true)
  expect world.open(work_in(file_of(work)))
    and world.settings.ink_percent == percent
    and percent_on_plate(world) == 84
  settle(edit world)
  check_short_ink(world)
}

test "blank clay goes on waiting for a tap, and Undo brings back the earlier clay" {
  set_time_limit(5m)
  var saved = World()
  saved.handle(:choose_subject(:blank))
  hold(edit saved, :raise, oval.center, 60)
  var world = reopened(edit saved)
  run_for(edit world, 600)
  expect has_same_print(world, saved) and world.engraver.plate.pot == 3_000_000

  world.handle(:undo)
  expect has_clay_of(world, :portrait) and world.subject == :portrait and not world.can_undo()
  open_on(edit world, edit saved)
  hold(edit world, :engrave, oval.center, 300)
  expect world.engraver.plate.ink() > 10_000
}

test "Undo after opening leaves the file's lamp, pattern and allowance" {
  var saved = World()
  saved.handle(:choose_subject(:shell))
  saved.handle(:choose_pattern(:rings))
  saved.set(Settings { ink_percent: 40 })
  hold(edit saved, :lamp, vec2(825, 175), 1)
  var world = reopened(edit saved)
  world.handle(:undo)
  expect has_clay_of(world, :portrait) and not world.can_undo() and world.design.pattern == :rings
  expect world.design.lamp == vec2(825, 175) and world.settings.ink_percent == 40
}

test "a waiting plate's border comes back, and a file that has none turns Border off" {
  set_time_limit(5m)
  var saved = without_tour()
  saved.handle(:choose_subject(:blank))
  turn_border(edit saved, true)
  run_for(edit saved, each(0, 180))
  var world = reopened(edit saved)
  run_for(edit world, 600)
  expect world.settings.has_border and has_same_print(world, saved)
  check_only_border(world)

  // A file from before there was a switch is laid out just as this one is.
  var portrait = without_tour()
  settle(edit portrait)
  open_on(edit world, edit portrait)
  run_for(edit world, 600)
  expect not world.settings.has_border and has_same_print(world, portrait)
  expect percent_on_plate(world) == 84
}

test "Undo after opening leaves the file's border" {
  var saved = after_steps(100)
  turn_border(edit saved, true)
  var world = reopened(edit saved)
  world.handle(:undo)
  run_for(edit world, 100)
  expect world.settings.has_border
  check_border(world)
}

test "a finer print keeps its widths" {
  set_time_limit(5m)
  var saved = without_tour()
  (percent, lamp) = each((70, vec2(135, 175)), (100, vec2(-400, 0)))
  saved.set(Settings { ink_percent: percent })
  drag_lamp(edit saved, lamp)
  settle(edit saved)
  var world = reopened(edit saved)
  run_for(edit world, 600)
  expect has_same_print(world, saved)
}

test "opening lets go of a brush or the lamp" {
  var saved = without_tour(), world = World()
  world.set(Settings { tool: each(Tool.raise, Tool.lamp) })
  world.handle(:press(oval.center))
  run_for(edit world, 5)
  open_on(edit world, edit saved)
  world.handle(:move(vec2(400, 400)))
  run_for(edit world, 5)
  world.handle(:release)
  expect has_clay_of(world, :portrait) and world.design.lamp == saved.design.lamp
}

test "saving ends the tour, and a stroke goes on through it" {
  set_time_limit(5m)
  var touring = World()
  _ = touring.save()
  run_for(edit touring, 3500)
  expect touring.subject == :portrait

  var world = after_steps(100)
  world.handle(:press(oval.center))
  var unsaved = copy world
  _ = world.save()
  run_for(edit world, 30)
  run_for(edit unsaved, 30)
  expect has_same_print(world, unsaved)
}

test "opened lines are dry, and every tile that changes gets a later version for the GPU" {
  var saved = after_steps(300), world = after_steps(200)
  before = copy world.engraver.plate.tiles
  open_on(edit world, edit saved)
  expect cuts_of(world).all(made => made.made_at < world.now - 200)
  for k, tile in world.engraver.plate.tiles {
    expect tile.cuts == before[k].cuts or tile.version > before[k].version
  }
}

type Steps = Int where 0 <= it <= 70

// The last move is cut short, so that the work is often saved in the middle of a change.
test "work that's saved at any moment opens, twice running, and comes to rest as any print does" (
  move: Move,
  tool: Tool,
  place: (u8, u8),
  percent: u8,
  steps: Steps,
  has_border: [Bool; 2],
) {
  set_time_limit(5m)
  var saved = after_steps(100)
  turn_border(edit saved, has_border[0])
  play(edit saved, move)
  saved.set(Settings { tool, ink_percent: min(3 + Int(percent), 100), has_border: has_border[1] })
  saved.handle(:press(vec2(F32(place.0), F32(place.1)) * 3 + 100))
  run_for(edit saved, steps)

  var world = reopened(edit saved)
  open_on(edit world, edit saved)
  expect world.engraver.seedbed.wanted == fresh_needs(world.design)
  _ = check_next_lines(world)
  settle_by(edit world, 8000, (edit running) => {
    before = running.engraver.plate.ink()
    running.step(4)
    expect running.engraver.plate.ink() <= max(before, running.settings.ink_percent * one_percent)
  })

  if not print_of(world).is_empty() { check_short_ink(world) }
  if has_border[1] { check_border(world) }

  var again = reopened(edit world)
  run_for(edit again, 120)
  expect has_same_print(again, world) and again.engraver.is_at_rest()
}
