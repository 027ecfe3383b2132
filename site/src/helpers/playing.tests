// Moves for the tests that play at random. Each move checks some of the rules as it runs.
import shading { Vec2, vec2 }
import ../lay { Pattern }
import ../subjects { Subject }
import ../tools { Tool }
import ../world { Settings, World }
import ./checks { check_next_lines }
import ./driving { set_ink }
import ./measuring { fresh_needs, one_percent }

pub type Move =
  | drag(Tool, radius: u8, from: (u8, u8), to: (u8, u8))
  | set_ink(u8)
  | subject(Subject)
  | pattern(Pattern)
  | undo
  | wipe

// Places run from 0 to 255, across the width of the wide note and down the height of the tall one.
fn on_either_note(place: (u8, u8)) -> Vec2 {
  vec2(F32(place.0), F32(place.1)) / 255 * vec2(1800, 1500) - vec2(420, 170)
}

pub fn play(edit world: World, move: Move) {
  match move {
    :drag(tool, radius, from, to) => {
      world.set(Settings { ..world.settings, tool, brush_radius: 14 + Int(radius) * 186 / 255 })
      world.handle(:press(on_either_note(from)))
      world.step(4)
      world.handle(:move(on_either_note(to)))
      world.handle(:release)
    }
    :set_ink(share) => set_ink(edit world, 3 + Int(share) * 97 / 255)
    :subject(chosen) => world.handle(:choose_subject(chosen))
    :pattern(chosen) => world.handle(:choose_pattern(chosen))
    :undo => world.handle(:undo)
    :wipe => world.handle(:wipe)
  }

  for frame in 0..54 {
    before = world.engraver.plate.ink()
    world.step(4)
    expect world.engraver.plate.ink() <= max(before, world.settings.ink_percent * one_percent)
    if frame % 10 == 0 { _ = check_next_lines(world) }
  }

  // By now, the needs that she goes by have caught up with the move.
  expect world.engraver.seedbed.wanted == fresh_needs(world.design)
}
