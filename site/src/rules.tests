// Plays with the world at random, and then measures the plate with none of its own arithmetic.
import shading { Vec2, saturate, vec2 }
import ./burin
import ./cut { Cut, Layer, Point }
import ./helpers/driving { set_ink, settle_by }
import ./helpers/measuring { cuts_of, cuts_on, forks, fresh_needs, narrowest_gap, one_percent }
import ./lay { Pattern }
import ./seeds { Seed }
import ./subjects { Subject }
import ./tools { Tool }
import ./world { Settings, World }

pub type Move =
  | drag(Tool, radius: u8, from: (u8, u8), to: (u8, u8))
  | set_ink(u8)
  | subject(Subject)
  | pattern(Pattern)
  | undo
  | wipe

// Places run from 0 to 255, across the width of the wide note and down the height of the tall one.
fn on_either_note(place: (u8, u8)) -> Vec2 {
  vec2(F32(place.0), F32(place.1)) / 255 * vec2(1800, 1500) - vec2(420, 170)
}

pub fn play(edit world: World, move: Move) {
  match move {
    :drag(tool, radius, from, to) => {
      world.set(Settings { ..world.settings, tool, brush_radius: 14 + Int(radius) * 186 / 255 })
      world.handle(:press(on_either_note(from)))
      world.step(4)
      world.handle(:move(on_either_note(to)))
      world.handle(:release)
    }
    :set_ink(share) => set_ink(edit world, 3 + Int(share) * 97 / 255)
    :subject(chosen) => world.handle(:choose_subject(chosen))
    :pattern(chosen) => world.handle(:choose_pattern(chosen))
    :undo => world.handle(:undo)
    :wipe => world.handle(:wipe)
  }

  for frame in 0..54 {
    before = world.engraver.plate.ink()
    world.step(4)
    expect world.engraver.plate.ink() <= max(before, world.settings.ink_percent * one_percent)
    if frame % 10 == 0 { _ = check_next_lines(world) }
  }

  // By now, the needs that she goes by have caught up with the move.
  expect world.engraver.seedbed.wanted == fresh_needs(world.design)
}

fn ink_in(cuts: [Cut]) -> Int { cuts.sum(made => made.swell.from + made.swell.to) }

fn tile_at(point: Point) -> Int { point.y / 384 * 40 + point.x / 384 }

// Has a copy of the engraver take a step, and expects her new lines to start at the seeds that have
// room, in order of their need as it is now. Returns how many lines it checked.
pub fn check_next_lines(world: World) -> Int {
  before = world.engraver

  // Over the allowance she lifts lines first, so the needs at her next start aren't these.
  if before.plate.ink() > before.allowance { return 0 }
  var after = copy before
  after.step(world.design, world.now)

  if after.lines_started == before.lines_started { return 0 }
  var missing = fresh_needs(world.design).map(ink => Int(ink))
  for made in cuts_on(before.plate) {
    missing[tile_at(made.from)] -= made.swell.from + made.swell.to
  }

  new_cuts = cuts_on(after.plate).filter(made => made.line.number >= before.lines_started)
  var number = before.lines_started, checked = 0
  for neediest in before.seedbed.waiting.sorted_by(seed => -missing[tile_at(seed.at)]) {
    if number == after.lines_started { break }
    if not burin.has_room_at(neediest, world.design, before.plate) { continue }
    line = new_cuts.filter(made => made.line.number == number)
    number += 1

    // Another line of the same step may have taken its room. A tie may go to either seed.
    if line.is_empty() { continue }
    expect before.seedbed.waiting.any(
      seed => starts_at(line, seed) and missing[tile_at(seed.at)] == missing[tile_at(neediest.at)]
    )
    checked += 1
  }

  expect number == after.lines_started
  checked
}

fn starts_at(line: [Cut], seed: Seed) -> Bool {
  line.any(made => made.from == seed.at)
    and line.all(made => made.line.layer == seed.layer and made.line.level == seed.level)
}

test "whatever a person does, the three rules hold" (moves: [Move; 4]) {
  set_time_limit(5m)
  var world = World()
  for move in moves { play(edit world, move) }
  cuts = cuts_of(world)
  expect narrowest_gap(cuts) >= 33 and forks(cuts) == 0
  expect ink_in(cuts) + world.engraver.plate.pot == 3_000_000
}

test "all through a print, lines start at the neediest seeds, and both layers keep their gap" {
  set_time_limit(5m)
  var world = World(), checked = 0
  world.handle(:choose_pattern(each(Pattern.ruled, Pattern.rings)))
  settle_by(edit world, 4000, (edit running) => {
    running.step(4)
    checked += check_next_lines(running)
  })

  cuts = cuts_of(world)
  expect checked > 200 and cuts.count(made => made.line.layer == :crossing) > 5000
  expect narrowest_gap(cuts) >= 33 and forks(cuts) == 0
}
