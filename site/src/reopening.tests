// Saves the work at all sorts of moments, and opens it on another bench.
import shading { Vec2, vec2 }
import ./bordering { check_border, check_only_border, turn_border }
import ./oval
import ./print_file { file_of, work_in }
import ./report { Report }
import ./rules { Move, check_next_lines, fresh_needs, play }
import ./short_ink { check_short_ink, cuts_of, drag_lamp, most_lines_missing, print_of, settle }
import ./subjects { Subject }
import ./tools { Tool }
import ./world { Settings, World }

pub fn run_for(edit bench: World, steps: Int) {
  for _ in 0..steps { bench.step() }
}

pub fn hold(edit bench: World, tool: Tool, at: Vec2, steps: Int) {
  bench.set(Settings { ..bench.settings, tool })
  bench.handle(:press(at))
  run_for(edit bench, steps)
  bench.handle(:release)
}

pub fn after_steps(steps: Int) -> World {
  var bench = World()
  _ = bench.save()
  run_for(edit bench, steps)
  bench
}

// These are too large to print when a test fails.
fn has_same_print(a: World, b: World) -> Bool {
  a.design == b.design
    and a.subject == b.subject
    and a.settings.ink_percent == b.settings.ink_percent
    and a.settings.has_border == b.settings.has_border
    and a.engraver.lines_started == b.engraver.lines_started
    and a.engraver.plate.pot == b.engraver.plate.pot
    and cuts_of(a) == cuts_of(b)
}

fn has_clay_of(bench: World, subject: Subject) -> Bool { bench.design.relief == subject.sculpt() }

fn open_on(edit bench: World, edit saved: World) {
  expect bench.open(work_in(file_of(saved.save())))
  expect has_same_print(bench, saved)
}

fn reopened(edit saved: World) -> World {
  var bench = after_steps(30)
  open_on(edit bench, edit saved)
  bench
}

fn percent_on_plate(bench: World) -> Int { Report.of(bench).percent_on_plate }

test "a hill in waves on short ink comes back exactly, stays at rest, and can then be finished" {
  set_time_limit(5m)
  var saved = World()
  saved.handle(:choose_subject(:blank))
  saved.handle(:choose_pattern(:waves))
  hold(edit saved, :raise, oval.center, 60)
  hold(edit saved, :darken, vec2(470, 470), 20)
  hold(edit saved, :lamp, vec2(825, 175), 1)
  saved.set(Settings { ink_percent: 20 })
  hold(edit saved, :engrave, oval.center, 1)
  settle(edit saved)

  var bench = World()
  bench.set(Settings { tool: :dent, brush_radius: 33 })
  open_on(edit bench, edit saved)
  expect bench.settings == Settings { tool: :dent, brush_radius: 33, ink_percent: 20 }
  run_for(edit bench, 600)
  expect has_same_print(bench, saved) and Report.of(bench).stage == :spent

  bench.set(Settings { ink_percent: 100 })
  settle(edit bench)
  expect most_lines_missing(bench) == 0 and Report.of(bench).stage == :finished
}

test "a print saved after ten seconds goes on from its tips and its seeds, and ends the tour" {
  set_time_limit(5m)
  var saved = after_steps(600), bench = World()
  expect 21 <= percent_on_plate(saved) <= 23
  run_for(edit bench, 2400)
  open_on(edit bench, edit saved)
  expect bench.engraver.seedbed.waiting == saved.engraver.seedbed.waiting
  expect bench.engraver.burins.size > 30
  expect bench.engraver.burins.all(
    tip => saved.engraver.burins.any(other => other.line == tip.line and other.at == tip.at)
  )

  var checked = 0
  while not bench.engraver.is_at_rest() and bench.now < 8000 {
    checked += check_next_lines(bench)
    bench.step(4)
  }

  expect checked > 100 and 83 <= percent_on_plate(bench) <= 85 and most_lines_missing(bench) == 0
  run_for(edit bench, 1500)
  expect bench.subject == :portrait and bench.design.lamp == saved.design.lamp
}

test "a print that was saved over its allowance opens, and then comes down to it" {
  set_time_limit(5m)
  percent = each(10, 70)
  var saved = after_steps(2400)
  saved.set(Settings { ink_percent: percent })
  var work = saved.save(), bench = World()

  // A file can't stay over it by saying that it's at rest.
  work.progress.is_at_rest = each(false, true)
  expect bench.open(work_in(file_of(work)))
    and bench.settings.ink_percent == percent
    and percent_on_plate(bench) == 84
  settle(edit bench)
  check_short_ink(bench)
}

test "blank clay goes on waiting for a tap, and Undo brings back the earlier clay" {
  set_time_limit(5m)
  var saved = World()
  saved.handle(:choose_subject(:blank))
  hold(edit saved, :raise, oval.center, 60)
  var bench = reopened(edit saved)
  run_for(edit bench, 600)
  expect has_same_print(bench, saved) and bench.engraver.plate.pot == 3_000_000

  bench.handle(:undo)
  expect has_clay_of(bench, :portrait) and bench.subject == :portrait and not bench.can_undo()
  open_on(edit bench, edit saved)
  hold(edit bench, :engrave, oval.center, 300)
  expect bench.engraver.plate.ink() > 10_000
}

test "Undo after opening leaves the file's lamp, pattern and allowance" {
  var saved = World()
  saved.handle(:choose_subject(:shell))
  saved.handle(:choose_pattern(:rings))
  saved.set(Settings { ink_percent: 40 })
  hold(edit saved, :lamp, vec2(825, 175), 1)
  var bench = reopened(edit saved)
  bench.handle(:undo)
  expect has_clay_of(bench, :portrait) and not bench.can_undo() and bench.design.pattern == :rings
  expect bench.design.lamp == vec2(825, 175) and bench.settings.ink_percent == 40
}

test "a waiting plate's border comes back, and a file that has none turns Border off" {
  set_time_limit(5m)
  var saved = after_steps(0)
  saved.handle(:choose_subject(:blank))
  turn_border(edit saved, true)
  run_for(edit saved, each(0, 180))
  var bench = reopened(edit saved)
  run_for(edit bench, 600)
  expect bench.settings.has_border and has_same_print(bench, saved)
  check_only_border(bench)

  // A file from before there was a switch is laid out just as this one is.
  var portrait = after_steps(0)
  settle(edit portrait)
  open_on(edit bench, edit portrait)
  run_for(edit bench, 600)
  expect not bench.settings.has_border and has_same_print(bench, portrait)
  expect percent_on_plate(bench) == 84
}

test "Undo after opening leaves the file's border" {
  var saved = after_steps(100)
  turn_border(edit saved, true)
  var bench = reopened(edit saved)
  bench.handle(:undo)
  run_for(edit bench, 100)
  expect bench.settings.has_border
  check_border(bench)
}

test "a finer print keeps its widths" {
  set_time_limit(5m)
  var saved = after_steps(0)
  (percent, lamp) = each((70, vec2(135, 175)), (100, vec2(-400, 0)))
  saved.set(Settings { ink_percent: percent })
  drag_lamp(edit saved, lamp)
  settle(edit saved)
  var bench = reopened(edit saved)
  run_for(edit bench, 600)
  expect has_same_print(bench, saved)
}

test "opening lets go of a brush or the lamp" {
  var saved = after_steps(0), bench = World()
  bench.set(Settings { tool: each(Tool.raise, Tool.lamp) })
  bench.handle(:press(oval.center))
  run_for(edit bench, 5)
  open_on(edit bench, edit saved)
  bench.handle(:move(vec2(400, 400)))
  run_for(edit bench, 5)
  bench.handle(:release)
  expect has_clay_of(bench, :portrait) and bench.design.lamp == saved.design.lamp
}

test "saving ends the tour, and a stroke goes on through it" {
  set_time_limit(5m)
  expect after_steps(3500).subject == :portrait

  var bench = after_steps(100)
  bench.handle(:press(oval.center))
  var unsaved = copy bench
  _ = bench.save()
  run_for(edit bench, 30)
  run_for(edit unsaved, 30)
  expect has_same_print(bench, unsaved)
}

test "opened lines are dry, and every tile that changes gets a later version for the GPU" {
  var saved = after_steps(300), bench = after_steps(200)
  before = copy bench.engraver.plate.tiles
  open_on(edit bench, edit saved)
  expect cuts_of(bench).all(made => made.made_at < bench.now - 200)
  for k, tile in bench.engraver.plate.tiles {
    expect tile.cuts == before[k].cuts or tile.version > before[k].version
  }
}

type Steps = Int where 0 <= it <= 70

// The last move is cut short, so that the work is often saved in the middle of a change.
test "work that's saved at any moment opens, twice running, and comes to rest as any print does" (
  move: Move,
  tool: Tool,
  place: (u8, u8),
  percent: u8,
  steps: Steps,
  has_border: [Bool; 2],
) {
  set_time_limit(5m)
  var saved = after_steps(100)
  turn_border(edit saved, has_border[0])
  play(edit saved, move)
  saved.set(Settings { tool, ink_percent: min(3 + Int(percent), 100), has_border: has_border[1] })
  saved.handle(:press(vec2(F32(place.0), F32(place.1)) * 3 + 100))
  run_for(edit saved, steps)

  var bench = reopened(edit saved)
  open_on(edit bench, edit saved)
  expect bench.engraver.seedbed.wanted == fresh_needs(bench.design)
  _ = check_next_lines(bench)
  for _ in 0..2000 {
    before = bench.engraver.plate.ink()
    bench.step(4)
    expect bench.engraver.plate.ink() <= max(before, bench.settings.ink_percent * 30_000)
    if bench.engraver.is_at_rest() { break }
  }

  expect bench.engraver.is_at_rest()
  if not print_of(bench).is_empty() { check_short_ink(bench) }
  if has_border[1] { check_border(bench) }

  var again = reopened(edit bench)
  run_for(edit again, 120)
  expect has_same_print(again, bench) and again.engraver.is_at_rest()
}
