// Helpers that expect a rule of README.md to hold of a print.
import ../burin
import ../cut { Cut, Point, Swell }
import ../report { Report }
import ../seeds { Seed }
import ../world { World }
import ./measuring {
  bare_shade, cuts_of, cuts_on, distance_outside, forks, fresh_needs, has_full_darkness,
  most_lines_missing, narrowest_gap, one_percent,
}

// Expects the lines to keep the gap and not to fork, and all the ink to be accounted for.
pub fn check_gap_and_ink(world: World) {
  cuts = cuts_of(world)
  expect narrowest_gap(cuts) >= 33 and forks(cuts) == 0
  expect cuts.sum(made => made.swell.from + made.swell.to) + world.engraver.plate.pot == 3_000_000
}

// Has a copy of the engraver take a step, and expects her new lines to start at the seeds that have
// room, in order of their need as it is now. Returns how many lines it checked.
pub fn check_next_lines(world: World) -> Int {
  before = world.engraver

  // Over the allowance she lifts lines first, so the needs at her next start aren't these.
  if before.plate.ink() > before.allowance { return 0 }
  var after = copy before
  after.step(world.design, world.now)

  if after.lines_started == before.lines_started { return 0 }
  var missing = fresh_needs(world.design).map(ink => Int(ink))
  for made in cuts_on(before.plate) {
    missing[tile_at(made.from)] -= made.swell.from + made.swell.to
  }

  new_cuts = cuts_on(after.plate).filter(made => made.line.number >= before.lines_started)
  var number = before.lines_started, checked = 0
  for neediest in before.seedbed.waiting.sorted_by(seed => -missing[tile_at(seed.at)]) {
    if number == after.lines_started { break }
    if not burin.has_room_at(neediest, world.design, before.plate) { continue }
    line = new_cuts.filter(made => made.line.number == number)
    number += 1

    // Another line of the same step may have taken its room. A tie may go to either seed.
    if line.is_empty() { continue }
    expect before.seedbed.waiting.any(
      seed => starts_at(line, seed) and missing[tile_at(seed.at)] == missing[tile_at(neediest.at)]
    )
    checked += 1
  }

  expect number == after.lines_started
  checked
}

fn tile_at(point: Point) -> Int { point.y / 384 * 40 + point.x / 384 }

fn starts_at(line: [Cut], seed: Seed) -> Bool {
  line.any(made => made.from == seed.at)
    and line.all(made => made.line.layer == seed.layer and made.line.level == seed.level)
}

// Expects what README.md says of a print that's at rest.
pub fn check_short_ink(world: World) {
  (ink, allowance) = (world.engraver.plate.ink(), world.settings.ink_percent * one_percent)
  expect ink <= allowance
  if world.settings.ink_percent == 100 or allowance * 10 >= fresh_needs(world.design).sum() * 6 {
    expect most_lines_missing(world) == 0
    expect has_full_darkness(world) or ink * 100 >= allowance * 97
  } else {
    expect has_full_darkness(world)
    expect not world.engraver.has_ink_to_spare() or most_lines_missing(world) == 0
  }
}

// Expects what README.md says of a whole print that's at rest.
pub fn check_shade(world: World) {
  expect bare_shade(world).first() is none
  wanted = fresh_needs(world.design).sum(ink => Int(ink))
  if wanted <= world.engraver.allowance {
    expect (world.engraver.plate.ink() - wanted).abs() <= wanted / 20
  }
}

// Expects these cuts to be one closed line of the main layer, 2 units wide, on the border's oval.
pub fn check_ring(cuts: [Cut]) {
  onward = Map.of(cuts, made => (made.from, made))
  expect cuts.size > 0
  var at = cuts[0].from, length = 0.0
  for count in 1..=cuts.size {
    made = onward.get(at) else panic("the border is broken")
    expect made.line.layer == :main and made.swell == Swell { from: 32, to: 32 }
    (x, y) = (F64(made.from.x) / 16, F64(made.from.y) / 16)
    (dx, dy) = (F64(made.to.x) / 16 - x, F64(made.to.y) / 16 - y)
    expect max(distance_from_oval(x, y), distance_from_oval(x + dx / 2, y + dy / 2)) < 0.25
    length += dx.hypot(dy)
    at = made.to
    expect (at == cuts[0].from) == (count == cuts.size)
  }

  expect 2700 < length < 2712
}

fn distance_from_oval(x: F64, y: F64) -> F64 { distance_outside(x, y).abs() }

pub fn check_border(world: World) {
  check_ring(cuts_of(world).filter(made => made.line.number < 0))
}

// Expects the border to be all that's on a plate that's waiting for a tap.
pub fn check_only_border(world: World) {
  check_ring(cuts_of(world))
  report = Report.of(world)
  expect (report.percent_on_plate, report.percent_in_pot, report.stage) == (2, 98, :bare)
  expect world.engraver.seedbed.waiting.is_empty() and report.lines_started == 0
}
