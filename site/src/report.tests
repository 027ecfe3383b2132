import shading { vec2 }
import ./reopening { after_steps, hold, run_for }
import ./short_ink { settle }
import ./world { Settings }

fn reads(bench: World) -> (Stage, Int) {
  (Report.of(bench).stage, Report.of(bench).percent_on_plate)
}

test "clay that needs no ink is finished after one tap, and only a wipe makes it ask for another" {
  set_time_limit(5m)
  var bench = after_steps(0)
  bench.handle(:choose_subject(:blank))
  hold(edit bench, :lamp, vec2(480, 380), 1)
  run_for(edit bench, 120)
  expect reads(bench) == (:bare, 0)

  hold(edit bench, :engrave, vec2(450, 760), 0)
  for _ in 0..2400 {
    expect Report.of(bench).stage != :bare
    bench.step()
  }

  expect reads(bench) == (:finished, 0)
  for (has_border, percent) in [(true, 2), (false, 0)] {
    bench.set(Settings { has_border })
    settle(edit bench)
    expect reads(bench) == (:finished, percent)
  }

  hold(edit bench, :lamp, vec2(135, 175), 1)
  settle(edit bench)
  expect reads(bench) == (:finished, 44)
  bench.handle(:wipe)
  expect reads(bench) == (:bare, 0)
}
