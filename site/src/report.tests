import shading { vec2 }
import ./helpers/driving { hold, run_for, settle, without_tour }
import ./world { Settings }

fn reads(world: World) -> (Stage, Int) {
  (Report.of(world).stage, Report.of(world).percent_on_plate)
}

test "clay that needs no ink is finished after one tap, and only a wipe makes it ask for another" {
  set_time_limit(5m)
  var world = without_tour()
  world.handle(:choose_subject(:blank))
  hold(edit world, :lamp, vec2(480, 380), 1)
  run_for(edit world, 120)
  expect reads(world) == (:bare, 0)

  hold(edit world, :engrave, vec2(450, 760), 0)
  for _ in 0..2400 {
    expect Report.of(world).stage != :bare
    world.step()
  }

  expect reads(world) == (:finished, 0)
  for (has_border, percent) in [(true, 2), (false, 0)] {
    world.set(Settings { has_border })
    settle(edit world)
    expect reads(world) == (:finished, percent)
  }

  hold(edit world, :lamp, vec2(135, 175), 1)
  settle(edit world)
  expect reads(world) == (:finished, 44)
  world.handle(:wipe)
  expect reads(world) == (:bare, 0)
}

test "a new pattern starts a finished print again at once, and needs no tap or Undo step" {
  set_time_limit(5m)
  var world = without_tour()
  settle(edit world)
  world.handle(:choose_pattern(:rings))
  expect reads(world) == (:sketching, 0) and Report.of(world).lines_started == 1
  settle(edit world)
  expect reads(world) == (:finished, 84) and not Report.of(world).can_undo
}
