// Gives the world inputs in any order, however hasty, and expects what README.md says of the tools.
import random
import shading { Vec2, direction, vec2 }
import ./helpers/measuring { has_clay }
import ./lay { Pattern }
import ./oval
import ./relief { Relief }
import ./report { Report }
import ./subjects { Subject }
import ./tools { Tool }
import ./world { Settings, World }

// Places run from 0 to 255 across the middle of the plate.
type Place = (u8, u8)
type Radius = Int where 14 <= it <= 200
type Frames = Int where 1 <= it <= 20

type Act =
  | press(Tool, Radius, Place)
  | move(Place)
  | release
  | wait(Frames)
  | undo
  | wipe
  | subject(Subject)
  | pattern(Pattern)

fn on_plate(place: Place) -> Vec2 { vec2(F32(place.0), F32(place.1)) * 2 + 225 }

fn perform(edit world: World, act: Act) {
  match act {
    :press(tool, brush_radius, place) => {
      world.set(Settings { tool, brush_radius })
      world.handle(:press(on_plate(place)))
    }
    :move(place) => world.handle(:move(on_plate(place)))
    :release => world.handle(:release)
    :wait(frames) => for _ in 0..frames { world.step(4) }
    :undo => world.handle(:undo)
    :wipe => world.handle(:wipe)
    :subject(chosen) => world.handle(:choose_subject(chosen))
    :pattern(chosen) => world.handle(:choose_pattern(chosen))
  }
}

test "the clay only changes in steps, and Undo takes back just the latest" (acts: [Act; 12]) {
  set_time_limit(5m)
  var world = World(), earlier = List<Relief>(), is_in_stroke = false
  for act in acts {
    before = copy world.design.relief
    perform(edit world, act)
    match act {
      :undo => expect has_clay(world, earlier.pop() else before)
      :press(tool, _, place) if tool.is_brush and not is_on_lamp(world, on_plate(place)) => {
        earlier.push(before)
        is_in_stroke = true
      }
      :subject(_) => earlier.push(before)
      else => expect is_in_stroke or has_clay(world, before)
    }

    if act is :release | :undo | :subject(_) { is_in_stroke = false }
    expect world.can_undo() == (earlier.size > 0)
  }
}

// The place that's this far straight out from the rim. `turn` runs from 0 to 255 round the oval.
fn outside_rim(turn: u8, distance: F32) -> Vec2 {
  way = direction(F32(turn) / 256 * 6.2832)
  vec2(480, 480) + way * vec2(400, 466) + (way / vec2(400, 466)).normalize_or_zero() * distance
}

// At each of three places, the brush either just reaches the oval or falls short of it.
test "a stroke is one step if its brush reaches the oval, and otherwise changes nothing" (
  brush_radius: Radius,
  turn: u8,
  gaps: [u8; 3],
  reaches_at: [Bool; 3],
) {
  set_time_limit(5m)
  var world = World()
  world.set(Settings { tool: :lamp })
  world.handle(:press(oval.center))
  world.handle(:release)
  world.set(Settings { tool: each(Tool.raise, Tool.darken), brush_radius })
  before = copy world.design.relief
  for k, gap in gaps {
    at = outside_rim(turn, F32(brush_radius) + if reaches_at[k] { -0.5 } else { 0.5 + F32(gap) })
    world.handle(if k == 0 { :press(at) } else { :move(at) })
    world.step()
  }

  world.handle(:release)
  expect world.can_undo() == reaches_at.has(true)
  world.handle(:undo)
  expect has_clay(world, before) and not world.can_undo()
}

// A press there picks the lamp up, whatever the tool.
fn is_on_lamp(world: World, at: Vec2) -> Bool { (at - world.design.lamp).length() < 42 }

fn starts_line_near(edit world: World, at: Vec2) -> Bool {
  number = world.engraver.lines_started
  world.handle(:press(at))
  world.handle(:release)
  world.engraver.burins.any(
    tip => tip.line.number == number and (oval.place_of(tip.at) - at).length() < 15
  )
}

test "whatever has been done to the clay, a tap anywhere in the oval starts a line there" (
  acts: [Act; 8],
  seed: u32,
) {
  set_time_limit(5m)
  var world = World(), rng = random.new(seed)
  for act in acts { perform(edit world, act) }
  world.handle(:release)
  world.set(Settings { tool: :engrave })
  for _ in 0..300 {
    at = vec2(F32(rng.float()), F32(rng.float())) * 960
    if oval.contains(at) and not is_on_lamp(world, at) { expect starts_line_near(edit world, at) }
  }
}

test "a waiting plate stays bare and asks for a tap, and otherwise lines grow" (acts: [Act; 8]) {
  set_time_limit(5m)
  var world = World(), is_wiped = false, has_begun = true
  for act in acts {
    perform(edit world, act)
    match act {
      :wipe => (is_wiped, has_begun) = (true, false)
      :subject(chosen) => (is_wiped, has_begun) = (false, chosen != :blank)
      :press(:engrave, _, place) if not is_on_lamp(world, on_plate(place)) =>
        (is_wiped, has_begun) = (false, true)
      :undo if not is_wiped and world.subject != :blank => has_begun = true
      else => {}
    }

    expect (Report.of(world).stage == :bare) == not has_begun
  }

  world.handle(:release)
  perform(edit world, :wait(20))
  expect world.engraver.plate.tiles.any(tile => tile.cuts.size > 0) == has_begun
}
