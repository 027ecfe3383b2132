// Looks at prints that want more ink than they can have, once they've come to rest.
import shading { Vec2, direction, vec2 }
import ./helpers/checks { check_short_ink }
import ./helpers/driving { drag_lamp, run_for, set_ink, settle }
import ./helpers/measuring { cuts_of, has_full_darkness, most_lines_missing, one_percent }
import ./helpers/playing { Move, play }
import ./lay { Pattern }
import ./oval
import ./subjects { Subject }
import ./world { Settings, World }

fn with_ink(percent: Int) -> World {
  var world = World()
  world.set(Settings { tool: :lamp, ink_percent: percent })
  world
}

test "with the lamp far out the portrait is whole and lighter, until the lamp comes back" {
  set_time_limit(5m)
  var world = with_ink(100)
  settle(edit world)
  for far_out in [vec2(-150, 150), vec2(-400, 0)] {
    drag_lamp(edit world, far_out)
    settle(edit world)
    expect most_lines_missing(world) == 0 and world.engraver.plate.ink() >= 97 * one_percent
  }

  drag_lamp(edit world, vec2(135, 175))
  settle(edit world)
  expect most_lines_missing(world) == 0 and has_full_darkness(world)
  expect 83 * one_percent <= world.engraver.plate.ink() <= 85 * one_percent
}

// The tiles ask for a little more than the pot holds, but the lines themselves just fit.
test "a print that only just fits has its full darkness" {
  set_time_limit(5m)
  var world = with_ink(100)
  drag_lamp(edit world, vec2(-150, 150))
  world.handle(:choose_subject(:fruit))
  settle(edit world)
  expect world.engraver.seedbed.all_wanted() > 100 * one_percent and has_full_darkness(world)
}

test "a cut that was begun just before the lamp stopped gets its right width" {
  set_time_limit(5m)
  var world = with_ink(100)
  world.handle(:choose_subject(:blank))
  world.set(Settings { tool: :engrave })
  world.handle(:press(oval.center))
  run_for(edit world, 1048)
  drag_lamp(edit world, on_wide_note((5, 59)))
  settle(edit world)
  expect has_full_darkness(world)
}

// Places run from 0 to 255 across the wide note.
fn on_wide_note(place: (u8, u8)) -> Vec2 {
  vec2(F32(place.0), F32(place.1)) / 255 * vec2(1800, 1060) - vec2(420, 50)
}

test "wherever the lamp goes, a print is whole, and has its full darkness or nearly all the ink" (
  subject: Subject,
  pattern: Pattern,
  lamps: [(u8, u8); 2],
  head_start: u8,
) {
  set_time_limit(5m)
  var world = with_ink(100)
  world.handle(:choose_pattern(pattern))
  world.handle(:choose_subject(subject))
  if subject == :blank {
    world.set(Settings { tool: :engrave })
    world.handle(:press(oval.center))
  }

  run_for(edit world, Int(head_start) * 8)
  for lamp in lamps {
    drag_lamp(edit world, on_wide_note(lamp))
    settle(edit world)
    expect most_lines_missing(world) == 0
    expect has_full_darkness(world) or world.engraver.plate.ink() >= 97 * one_percent
  }
}

// The slider is set at once, or else pulled down when the print has had this many steps.
fn at_rest_with(percent: Int, subject: Subject, pattern: Pattern, head_start: Int = 0) -> World {
  var world = with_ink(100)
  world.handle(:choose_pattern(pattern))
  world.handle(:choose_subject(subject))
  run_for(edit world, head_start)
  settle_with_ink(edit world, percent)
  check_short_ink(world)
  world
}

fn settle_with_ink(edit world: World, percent: Int) {
  set_ink(edit world, percent)
  settle(edit world)
}

test "at 70% the portrait is whole and finer, at 100% it's full again, and at 45% it has fewer lines" {
  set_time_limit(5m)
  var world = at_rest_with(70, :portrait, :ruled, head_start: each(0, 2400))
  expect 2_037_000 <= world.engraver.plate.ink() <= 2_100_000 and most_lines_missing(world) == 0

  settle_with_ink(edit world, 100)
  expect 83 * one_percent <= world.engraver.plate.ink() <= 85 * one_percent

  settle_with_ink(edit world, 70)
  settle_with_ink(edit world, 45)
  expect 1 <= most_lines_missing(world) <= 3 and has_full_darkness(world)
}

test "the portrait wants 84%, so it keeps every line at 51% and not at 50%" {
  set_time_limit(5m)
  var world = at_rest_with(50, :portrait, :ruled)
  for percent in [51, 50] {
    settle_with_ink(edit world, percent)
    check_short_ink(world)
    expect (most_lines_missing(world) == 0) == (percent == 51)
    expect has_full_darkness(world) == (percent == 50)
  }
}

test "with the lamp far out, going from 100% to 99% loses no line" {
  set_time_limit(5m)
  var world = with_ink(100)
  drag_lamp(edit world, vec2(-400, 0))
  settle(edit world)
  before = cuts_of(world).size
  world.set(Settings { ink_percent: 99 })

  // No line is lifted on the way either. One that's retraced lacks a cut or two for a moment.
  for _ in 0..120 {
    world.step()
    expect world.engraver.plate.tiles.sum(tile => tile.cuts.size) > before - 80
  }

  settle(edit world)
  expect most_lines_missing(world) == 0
  expect 9603 * one_percent <= world.engraver.plate.ink() * 100 <= 9900 * one_percent
}

test "a print gives up lines when the lamp takes it under 60%, and gets them back with the lamp" {
  set_time_limit(5m)
  var world = at_rest_with(60, :portrait, :ruled)
  for (lamp, is_whole) in [(vec2(-400, 0), false), (vec2(135, 175), true)] {
    drag_lamp(edit world, lamp)
    settle(edit world)
    check_short_ink(world)
    expect (most_lines_missing(world) == 0) == is_whole
  }
}

// Under a lamp that's nearly overhead, blank clay only wants a few percent of the pot.
test "a print of hairlines is whole and finer too, on the smallest allowances" {
  set_time_limit(5m)
  (percent, lamp_y) = each((3, 310), (3, 315), (3, 322), (4, 300), (6, 280))
  var world = with_ink(percent)
  world.handle(:choose_subject(:blank))
  drag_lamp(edit world, vec2(480, F32(lamp_y)))
  world.set(Settings { tool: :engrave, ink_percent: percent })
  world.handle(:press(oval.center))
  settle(edit world)
  check_short_ink(world)
  expect most_lines_missing(world) == 0

  // There the tiles want a little over 3%, but every width rounds down, so the lines fit after all.
  expect has_full_darkness(world) == (lamp_y == 322)
}

test "at 45%, the portrait's ground never lacks more than three neighboring lines" {
  set_time_limit(5m)
  world = at_rest_with(45, :portrait, :ruled, head_start: each(0, 2400))
  expect 1 <= most_lines_missing(world) <= 3 and not world.engraver.has_ink_to_spare()
}

type AmpleShare = Int where 45 <= it <= 100
type Sculpted = Subject where it != :blank

// The limit of three comes from the portrait in ruled lines, and the others are spread alike.
test "from 45% up, any print's ground is evenly lined, whenever the slider is set" (
  percent: AmpleShare,
  subject: Sculpted,
  pattern: Pattern,
  head_start: u8,
) {
  set_time_limit(5m)
  world = at_rest_with(percent, subject, pattern, head_start: Int(head_start) * 10)
  expect most_lines_missing(world) <= if world.engraver.has_ink_to_spare() { 0 } else { 3 }
}

test "the ground is evenly lined after the slider is dragged up or down to 45%" {
  set_time_limit(5m)
  from = each(3, 30, 70, 100)
  var world = at_rest_with(from, :portrait, :ruled)
  for k in 1..=30 {
    world.set(Settings { ink_percent: from + (45 - from) * k / 30 })
    world.step()
  }

  settle(edit world)
  expect most_lines_missing(world) <= 3 and has_full_darkness(world)
  expect 44 * one_percent < world.engraver.plate.ink() <= 45 * one_percent
}

test "at 45% the ground is still evenly lined after taps all over it" {
  set_time_limit(5m)
  var world = at_rest_with(45, :portrait, :ruled)
  world.set(Settings { tool: :engrave, ink_percent: 45 })
  for k in 0..100 {
    world.handle(:press(vec2(220, 260 + F32(k) * 5)))
    world.step(4)
  }

  settle(edit world)
  expect most_lines_missing(world) <= 3 and has_full_darkness(world)
}

test "at 45% the ground is evenly lined though the lamp was moved over a wiped plate" {
  set_time_limit(5m)
  var world = with_ink(45)
  world.handle(:wipe)
  drag_lamp(edit world, vec2(140, 175))
  settle(edit world)
  world.set(Settings { tool: :engrave, ink_percent: 45 })
  world.handle(:press(oval.center))
  settle(edit world)
  expect most_lines_missing(world) <= 3 and not world.engraver.has_ink_to_spare()
}

test "a tap's line that wants more than the whole allowance comes to rest" {
  set_time_limit(5m)
  var world = with_ink(3)
  world.handle(:choose_subject(:blank))
  world.handle(:choose_pattern(:rings))
  world.set(Settings { tool: :darken, brush_radius: 200, ink_percent: 3 })
  for k in 0..24 {
    world.handle(:press(oval.center + direction(F32(k) * 0.262) * 395))
    for _ in 0..20 { world.step(4) }
  }

  drag_lamp(edit world, vec2(1380, 1010))
  world.set(Settings { tool: :engrave, ink_percent: 3 })
  world.handle(:press(oval.center + vec2(0, 395)))
  settle(edit world)
  expect not world.engraver.has_ink_to_spare() and has_full_darkness(world)
}

test "whatever a person does, the print comes to rest, and only lacks what it can't afford" (
  percent: u8,
  moves: [Move; 4],
) {
  set_time_limit(5m)
  var world = with_ink(min(3 + Int(percent), 100))
  for move in moves { play(edit world, move) }
  settle(edit world)
  if not cuts_of(world).is_empty() { check_short_ink(world) }
}
