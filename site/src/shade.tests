// Shapes the clay by hand, and looks for shade that the finished print has left bare.
import shading { Vec2, vec2 }
import ./cut { Layer }
import ./oval { place_of }
import ./reopening { after_steps, hold }
import ./report { Report }
import ./short_ink { cuts_of, settle }
import ./tools { Tool }
import ./world { Settings, World }

fn blank_clay() -> World {
  var bench = after_steps(0)
  bench.handle(:choose_subject(:blank))
  bench
}

// A stroke that takes two seconds.
fn drag(edit bench: World, tool: Tool, from: Vec2, to: Vec2) {
  bench.set(Settings { ..bench.settings, tool })
  bench.handle(:press(from))
  for k in 1..=120 {
    bench.handle(:move(from.mix(to, F32(k) / 120)))
    bench.step()
  }

  bench.handle(:release)
}

fn engrave_from(edit bench: World, tap: Vec2) {
  hold(edit bench, :engrave, tap, 0)
  settle(edit bench)
}

fn has_line_near(bench: World, layer: Layer, at: Vec2) -> Bool {
  cuts_of(bench).any(
    made => made.line.layer == layer
      and made.swell.ink() > 0
      and (place_of(made.from) - at).length() <= 12
  )
}

fn with_ridge() -> World {
  var bench = blank_clay()
  for _ in 0..8 { drag(edit bench, :raise, vec2(30, 655), vec2(930, 305)) }
  bench
}

test "one tap engraves both sides of a ridge that runs along the lines, and its shadow" {
  set_time_limit(5m)
  var bench = with_ridge()
  for tap in [vec2(300, 200), vec2(480, 800)] {
    engrave_from(edit bench, tap)
    expect Report.of(bench).stage == :finished and Report.of(bench).percent_on_plate >= 64
    for at in [vec2(520, 928), vec2(780, 708), vec2(300, 200)] {
      expect has_line_near(bench, :main, at)
    }

    expect Layer.all.all(layer => has_line_near(bench, layer, vec2(500, 540)))
    bench.handle(:wipe)
  }
}

fn with_dent(brush_radius: Int, seconds: Int) -> World {
  var bench = blank_clay()
  bench.handle(:choose_pattern(:rings))
  bench.set(Settings { brush_radius })
  hold(edit bench, :dent, vec2(480, 480), seconds * 60)
  bench
}

test "a dent in the middle of Rings has main lines all through its shade" {
  set_time_limit(5m)
  (brush_radius, seconds, places, percent) = each(
    (200, 7, [vec2(388, 392), vec2(352, 512)], 54),
    (90, 5, [vec2(444, 460), vec2(424, 496)], 48),
  )
  var bench = with_dent(brush_radius, seconds)
  engrave_from(edit bench, vec2(450, 760))
  expect places.all(at => has_line_near(bench, :main, at))
  expect Report.of(bench).stage == :finished
  expect (Report.of(bench).percent_on_plate - percent).abs() <= 2
}
