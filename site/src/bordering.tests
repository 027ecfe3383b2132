// Turns Border on and off, over a waiting plate and over prints. border.tests has the ring itself.
import shading { direction, vec2 }
import ./cut { Layer }
import ./svg_picture { groups_of }
import ./helpers/checks {
  check_border, check_gap_and_ink, check_only_border, check_shade, check_short_ink,
}
import ./helpers/driving { drag_lamp, hold, run_for, set_ink, settle, turn_border, without_tour }
import ./helpers/measuring {
  cuts_of, distance_outside, has_full_darkness, has_line_along, most_lines_missing, one_percent,
  print_of,
}
import ./helpers/playing { Move, play }
import ./helpers/svg_reading { shapes_in }
import ./lay { Pattern }
import ./oval
import ./print_file { file_of, work_in }
import ./report { Report }
import ./subjects { Subject }
import ./work { Work }
import ./world { Settings, World }

fn check_switch(world: World) {
  if world.settings.has_border {
    check_border(world)
    expect Layer.all.all(layer => strays(world, layer) == 0)
  } else {
    expect cuts_of(world).size == print_of(world).size
  }
}

test "blank clay gets its border and goes on waiting, and has none once it's turned off" {
  var world = without_tour()
  world.handle(:choose_subject(:blank))
  turn_border(edit world, true)
  run_for(edit world, 180)
  check_only_border(world)
  run_for(edit world, 600)
  check_only_border(world)

  turn_border(edit world, false)
  run_for(edit world, 600)
  expect cuts_of(world).is_empty() and Report.of(world).stage == :bare
}

test "no brush, lamp, pattern or undo moves the border of a wiped plate, or starts a print" {
  var world = without_tour()
  world.handle(:wipe)
  turn_border(edit world, true)
  expect not world.can_undo()
  for change in 0..5 {
    match change {
      0 => hold(edit world, :raise, vec2(83, 480), 60)
      1 => hold(edit world, :darken, vec2(480, 17), 60)
      2 => hold(edit world, :lamp, vec2(825, 175), 1)
      3 => world.handle(:choose_pattern(:rings))
      else => world.handle(:undo)
    }

    settle(edit world)
    check_only_border(world)
  }
}

test "the border is whole on 3% of the ink, and is still there after a wipe" {
  var world = without_tour()
  world.handle(:wipe)
  set_ink(edit world, 3)
  turn_border(edit world, true)
  for _ in 0..2 {
    run_for(edit world, 180)
    check_only_border(world)
    world.handle(:wipe)
  }
}

test "turning it on ends the tour, and neither starts the print again nor is an Undo step" {
  set_time_limit(5m)
  var world = World()
  run_for(edit world, 600)
  inner = cuts_of(world).filter(made => oval.distance(oval.place_of(made.from)) < -10)
  turn_border(edit world, true)
  check_border(world)
  expect inner.all(made => world.engraver.plate.has(made)) and not world.can_undo()
  run_for(edit world, 3500)
  expect world.subject == :portrait and Report.of(world).stage == :finished
  expect most_lines_missing(world) == 0 and has_full_darkness(world)
}

// The portrait wants 84%, so it's whole from 51%.
test "a print that has spent its ink pays for the border at once, and is then as whole as it was" {
  set_time_limit(5m)
  (before, percent) = each((3, 3), (20, 20), (50, 50), (51, 51), (84, 84), (100, 60), (100, 3))
  var world = without_tour()
  set_ink(edit world, before)
  settle(edit world)
  set_ink(edit world, percent)
  turn_border(edit world, true)
  check_border(world)
  expect world.engraver.plate.ink() <= percent * one_percent

  settle(edit world)
  check_border(world)
  check_short_ink(world)
  expect (most_lines_missing(world) == 0) == (percent >= 51)
  expect world.engraver.plate.ink() >= percent * one_percent * 97 / 100
}

test "a print that wants more than the whole pot is finer, and its border isn't" {
  set_time_limit(5m)
  var world = without_tour()
  drag_lamp(edit world, vec2(-400, 0))
  if each(false, true) { settle(edit world) }
  turn_border(edit world, true)
  settle(edit world)
  check_border(world)
  check_short_ink(world)
  expect not has_full_darkness(world)
}

// On 3%, the border takes more than half of the allowance.
test "a print of hairlines is whole inside its border, on the smallest allowances" {
  set_time_limit(5m)
  (percent, lamp_y) = each((3, 310), (3, 322), (3, 400), (4, 300), (6, 280))
  var world = without_tour()
  world.handle(:choose_subject(:blank))
  drag_lamp(edit world, vec2(480, F32(lamp_y)))
  world.set(Settings { ink_percent: percent, has_border: true })
  hold(edit world, :engrave, oval.center + vec2(0, 100), 1)
  settle(edit world)
  check_border(world)
  check_short_ink(world)
  expect most_lines_missing(world) == 0
}

test "the border outranks a tap's line that wants more than the whole allowance" {
  set_time_limit(5m)
  var world = without_tour()
  world.handle(:choose_subject(:blank))
  world.handle(:choose_pattern(:rings))
  world.set(Settings { brush_radius: 200, ink_percent: 3, has_border: each(false, true) })
  for k in 0..24 {
    hold(edit world, :darken, oval.center + direction(F32(k) * 0.262) * 380, 40)
  }

  hold(edit world, :engrave, oval.center + vec2(0, 380), 1)
  settle(edit world)
  turn_border(edit world, true)
  settle(edit world)
  check_border(world)
  expect not world.engraver.has_ink_to_spare() and has_full_darkness(world)
}

test "a tap on the border leaves it whole, and starts a line close by" (
  turn: u8,
  pattern: Pattern,
) {
  set_time_limit(5m)
  var world = without_tour()
  world.handle(:wipe)
  world.handle(:choose_pattern(pattern))
  turn_border(edit world, true)
  hold(edit world, :lamp, vec2(-100, 0), 1)
  at = oval.center + direction(F32(turn) / 256 * 6.2832) * vec2(397, 463)
  hold(edit world, :engrave, at, 0)
  expect world.engraver.burins.any(tip => (oval.place_of(tip.at) - at).length() < 15)
  run_for(edit world, 60)
  check_border(world)
}

// How many of a layer's outlines in the saved picture reach over a quarter of a unit beyond the
// border's outer edge.
fn strays(world: World, layer: Layer) -> Int {
  shapes_in(groups_of(cuts_of(world)), layer)
    .count(shape => shape.any(((x, y)) => distance_outside(x, y) > 1.25))
}

test "no ink lies outside the border, whether it's ruled before the print or after" {
  set_time_limit(5m)
  (subject, pattern, is_ruled_first) = each(
    (Subject.hills, Pattern.waves, true),
    (Subject.portrait, Pattern.ruled, true),
    (Subject.fruit, Pattern.rings, false),
  )
  var world = without_tour()
  turn_border(edit world, is_ruled_first)
  world.handle(:choose_pattern(pattern))
  world.handle(:choose_subject(subject))
  settle(edit world)
  turn_border(edit world, true)
  settle(edit world)
  expect (strays(world, :main), strays(world, :crossing)) == (0, 0)
}

// In an older file the crossing lines may run under the border, and on to the rim.
fn as_saved_with_whiskers(plain: World) -> Work {
  var bordered = copy plain
  turn_border(edit bordered, true)
  settle(edit bordered)
  var work = bordered.save()
  for tile, whiskered in plain.engraver.plate.tiles {
    work.progress.cuts[tile].retain(made => made.line.layer == :main)
    work.progress.cuts[tile].append(whiskered.cuts.filter(made => made.line.layer == :crossing))
  }

  work
}

// The cuts are too many to print when a test fails.
fn has_cuts_of(world: World, work: Work) -> Bool {
  world.work().progress.cuts == work.progress.cuts
}

test "an older file keeps its stray ends and stays at rest, until Border is turned off and on" {
  set_time_limit(5m)
  var plain = without_tour(), world = without_tour()
  settle(edit plain)
  work = as_saved_with_whiskers(plain)
  expect world.open(work_in(file_of(work))) and world.engraver.is_at_rest()
  run_for(edit world, 600)
  expect has_cuts_of(world, work) and world.settings.has_border and strays(world, :crossing) > 50

  turn_border(edit world, false)
  run_for(edit world, each(0, 600))
  turn_border(edit world, true)
  settle(edit world)
  check_switch(world)
}

test "both layers run up to the border, and on to the rim once it's turned off" {
  set_time_limit(5m)
  var plain = without_tour(), world = without_tour()
  settle(edit plain)
  turn_border(edit world, true)
  settle(edit world)
  check_shade(world)
  expect print_of(plain).count(made => {
    -20 < oval.distance(oval.place_of(made.from)) < -10 and not has_line_along(world, made)
  }) < 10

  turn_border(edit world, false)
  settle(edit world)
  expect Report.of(world).percent_on_plate == 84
  for layer in Layer.all {
    expect cuts_at_rim(world, layer) > cuts_at_rim(plain, layer) * 9 / 10
  }
}

fn cuts_at_rim(world: World, layer: Layer) -> Int {
  cuts_of(world).count(made => {
    middle = oval.place_of(made.from).mix(oval.place_of(made.to), 0.5)
    made.line.layer == layer and oval.distance(middle) > -7
  })
}

// The limits are those of Undo's test, in world.tests.
test "once it's turned off, a print comes to rest nearly as it would have without it" {
  set_time_limit(5m)
  var plain = without_tour()
  (subject, pattern, percent) = each(
    (Subject.portrait, Pattern.ruled, 100),
    (Subject.portrait, Pattern.ruled, 70),
    (Subject.hills, Pattern.rings, 100),
    (Subject.shell, Pattern.waves, 100),
    (Subject.fruit, Pattern.rings, 100),
  )
  set_ink(edit plain, percent)
  plain.handle(:choose_pattern(pattern))
  plain.handle(:choose_subject(subject))
  var world = copy plain
  settle(edit plain)
  run_for(edit world, each(0, 600, 2400))
  for has_border in [true, false] {
    turn_border(edit world, has_border)
    settle(edit world)
  }

  (cuts, ink) = (cuts_of(plain), plain.engraver.plate.ink())
  expect cuts.count(made => not has_line_along(world, made)) < cuts.size / 400
  expect (world.engraver.plate.ink() - ink).abs() < ink / 500
  expect Layer.all.all(layer => cuts_at_rim(world, layer) > cuts_at_rim(plain, layer) * 9 / 10)
  check_short_ink(world)
}

// One line here has a spent seed in the same tile as its end.
test "if it's turned off while the print is growing, every line still reaches the rim" {
  set_time_limit(5m)
  var world = without_tour()
  set_ink(edit world, 69)
  for has_border in [false, false, true] {
    turn_border(edit world, has_border)
    for _ in 0..54 { world.step(4) }
  }

  turn_border(edit world, false)
  settle(edit world)
  expect most_lines_missing(world) == 0
}

test "at 45% the ground is evenly lined, with the border and after it" {
  set_time_limit(5m)
  var world = without_tour()
  set_ink(edit world, 45)
  for has_border in [true, false] {
    turn_border(edit world, has_border)
    settle(edit world)
    expect 1 <= most_lines_missing(world) <= 3 and not world.engraver.has_ink_to_spare()
    check_short_ink(world)
  }
}

test "whatever a person does, the border is whole and outermost, and the three rules hold" (
  percent: u8,
  moves: [(Move, Bool); 3],
  ends_with_border: Bool,
) {
  set_time_limit(5m)
  var world = without_tour()
  set_ink(edit world, min(3 + Int(percent), 100))
  for (move, has_border) in moves {
    turn_border(edit world, has_border)
    play(edit world, move)
    check_switch(world)
  }

  turn_border(edit world, ends_with_border)
  settle(edit world)
  check_switch(world)
  check_gap_and_ink(world)
  if not print_of(world).is_empty() { check_short_ink(world) }
}
