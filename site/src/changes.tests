// Changes the lamp or the clay under a print, and watches each line that starts afterward.
import shading { Vec2, vec2 }
import ./helpers/checks { check_next_lines }
import ./helpers/driving { run_for, settle, settle_by }
import ./helpers/measuring { cuts_of, fresh_needs }
import ./tools { Tool }
import ./world { Settings, World }

// Takes a step, and returns whether any line started in it.
fn watch_step(edit world: World) -> Bool {
  before = world.engraver.lines_started
  world.step()
  if world.engraver.lines_started == before { return false }
  expect has_fresh_needs(world)
  _ = check_next_lines(world)
  true
}

// The needs are too many to print when a test fails.
fn has_fresh_needs(world: World) -> Bool {
  world.engraver.seedbed.wanted == fresh_needs(world.design)
}

// Returns whether any line started.
fn watch(edit world: World, frames: Int) -> Bool {
  var has_started = false
  for _ in 0..frames {
    if watch_step(edit world) { has_started = true }
  }

  has_started
}

fn watch_to_finish(edit world: World) {
  settle_by(edit world, 4000, (edit running) => { _ = watch_step(edit running) })
  expect world.engraver.has_ink_to_spare()
}

// The pointer is still down at the end.
fn watch_drag(edit world: World, from: Vec2, to: Vec2, frames: Int) {
  world.handle(:press(from))
  for k in 1..=frames {
    world.handle(:move(from.mix(to, F32(k) / F32(frames))))
    _ = watch_step(edit world)
  }
}

fn ten_seconds_in(settings: Settings) -> World {
  var world = World()
  world.set(settings)
  run_for(edit world, 600)
  world
}

test "after the lamp is moved over a finished print, lines start where they're needed now" {
  set_time_limit(5m)
  var world = ten_seconds_in(Settings { tool: :lamp })
  settle(edit world, most_steps: 3400)
  world.handle(:press(vec2(825, 175)))
  world.handle(:release)
  expect watch(edit world, 60)
  watch_to_finish(edit world)
}

test "lines swell while the lamp is dragged, and start again though it's still held" {
  set_time_limit(5m)
  var world = ten_seconds_in(Settings { tool: :lamp })
  before = cuts_of(world)
  watch_drag(edit world, vec2(135, 175), vec2(855, 175), 120)
  after = Map.of(cuts_of(world), made => ((made.line, made.from, made.to), made.swell))
  expect before.count(
    made => after.get((made.line, made.from, made.to)) is some(swell) and swell != made.swell
  ) > before.size / 2

  expect watch(edit world, 60)
  expect watch(edit world, 60)
}

test "lines start where they're needed after a long stroke of Darken, and after its Undo" {
  set_time_limit(5m)
  var world = ten_seconds_in(Settings { tool: :darken })
  watch_drag(edit world, vec2(200, 400), vec2(760, 600), 180)
  world.handle(:release)
  expect watch(edit world, 60)
  expect watch(edit world, 60)
  world.handle(:undo)
  expect watch(edit world, 60)
  watch_to_finish(edit world)
}

test "lines start where they're needed while the tour swings the lamp, and afterward" {
  set_time_limit(5m)
  var world = World()
  settle(edit world, most_steps: 4000)
  expect watch(edit world, 1300) and world.subject == :portrait
}

test "a brush that's held where it changes no clay doesn't keep new lines waiting" {
  set_time_limit(5m)
  (tool, at) = each((Tool.raise, vec2(-300, 800)), (Tool.smooth, vec2(480, 480)))
  var world = World()
  world.handle(:choose_subject(:blank))
  world.set(Settings { tool: :engrave })
  world.handle(:press(vec2(300, 300)))
  run_for(edit world, 600)

  world.set(Settings { tool })
  watch_drag(edit world, vec2(135, 175), vec2(855, 175), 1)
  world.handle(:press(at))
  expect watch(edit world, 60)
}

test "lines start again within 60 frames when ink is short too" {
  set_time_limit(5m)
  var world = ten_seconds_in(Settings { tool: :lamp, ink_percent: each(3, 5, 10, 45, 100) })
  for lamp in [vec2(-400, 0), vec2(1380, 1010), vec2(825, 175)] {
    settle(edit world, most_steps: 4000)
    world.handle(:press(lamp))
    expect watch(edit world, 60)
  }
}
