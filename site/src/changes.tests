// Changes the lamp or the clay under a print, and watches each line that starts afterward.
import shading { Vec2, vec2 }
import ./rules { check_next_lines, fresh_needs }
import ./tools { Tool }
import ./world { Settings, World }

// Takes a step, and returns whether any line started in it.
fn watch_step(edit bench: World) -> Bool {
  before = bench.engraver.lines_started
  bench.step()
  if bench.engraver.lines_started == before { return false }
  expect has_fresh_needs(bench)
  _ = check_next_lines(bench)
  true
}

// The needs are too many to print when a test fails.
fn has_fresh_needs(bench: World) -> Bool {
  bench.engraver.seedbed.wanted == fresh_needs(bench.design)
}

// Returns whether any line started.
fn watch(edit bench: World, frames: Int) -> Bool {
  var has_started = false
  for _ in 0..frames {
    if watch_step(edit bench) { has_started = true }
  }

  has_started
}

fn watch_to_finish(edit bench: World) {
  for _ in 0..4000 {
    if bench.engraver.is_at_rest() { break }
    _ = watch_step(edit bench)
  }

  expect bench.engraver.is_at_rest() and bench.engraver.has_ink_to_spare()
}

fn drag(edit bench: World, from: Vec2, to: Vec2, frames: Int) {
  bench.handle(:press(from))
  for k in 1..=frames {
    bench.handle(:move(from.mix(to, F32(k) / F32(frames))))
    _ = watch_step(edit bench)
  }
}

fn ten_seconds_in(settings: Settings) -> World {
  var bench = World()
  bench.set(settings)
  for _ in 0..600 { bench.step() }
  bench
}

test "after the lamp is moved over a finished print, lines start where they're needed now" {
  set_time_limit(5m)
  var bench = ten_seconds_in(Settings { tool: :lamp })
  while not bench.engraver.is_at_rest() and bench.now < 4000 { bench.step() }
  bench.handle(:press(vec2(825, 175)))
  bench.handle(:release)
  expect watch(edit bench, 60)
  watch_to_finish(edit bench)
}

test "lines swell while the lamp is dragged, and start again though it's still held" {
  set_time_limit(5m)
  var bench = ten_seconds_in(Settings { tool: :lamp })
  before = bench.engraver.plate.tiles.flat_map(tile => tile.cuts)
  drag(edit bench, vec2(135, 175), vec2(855, 175), 120)
  after = Map.of(
    bench.engraver.plate.tiles.flat_map(tile => tile.cuts),
    made => ((made.line, made.from, made.to), made.swell),
  )
  expect before.count(
    made => after.get((made.line, made.from, made.to)) is some(swell) and swell != made.swell
  ) > before.size / 2

  expect watch(edit bench, 60)
  expect watch(edit bench, 60)
}

test "lines start where they're needed after a long stroke of Darken, and after its Undo" {
  set_time_limit(5m)
  var bench = ten_seconds_in(Settings { tool: :darken })
  drag(edit bench, vec2(200, 400), vec2(760, 600), 180)
  bench.handle(:release)
  expect watch(edit bench, 60)
  expect watch(edit bench, 60)
  bench.handle(:undo)
  expect watch(edit bench, 60)
  watch_to_finish(edit bench)
}

test "lines start where they're needed while the tour swings the lamp, and afterward" {
  set_time_limit(5m)
  var bench = World()
  while not bench.engraver.is_at_rest() and bench.now < 4000 { bench.step() }
  expect watch(edit bench, 1300) and bench.subject == :portrait
}

test "a brush that's held where it changes no clay doesn't keep new lines waiting" {
  set_time_limit(5m)
  (tool, at) = each((Tool.raise, vec2(-300, 800)), (Tool.smooth, vec2(480, 480)))
  var bench = World()
  bench.handle(:choose_subject(:blank))
  bench.set(Settings { tool: :engrave })
  bench.handle(:press(vec2(300, 300)))
  for _ in 0..600 { bench.step() }

  bench.set(Settings { tool })
  drag(edit bench, vec2(135, 175), vec2(855, 175), 1)
  bench.handle(:press(at))
  expect watch(edit bench, 60)
}

test "lines start again within 60 frames when ink is short too" {
  set_time_limit(5m)
  var bench = ten_seconds_in(Settings { tool: :lamp, ink_percent: each(3, 5, 10, 45, 100) })
  for lamp in [vec2(-400, 0), vec2(1380, 1010), vec2(825, 175)] {
    for _ in 0..4000 {
      if not bench.engraver.is_at_rest() { bench.step() }
    }

    bench.handle(:press(lamp))
    expect watch(edit bench, 60)
  }
}
