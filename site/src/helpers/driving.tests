// Helpers that do to a World what a person would, and let time pass.
import shading { Vec2 }
import ../tools { Tool }
import ../world { Settings, World }

// Any touch ends the tour. Letting go when nothing is held is one that changes nothing else.
pub fn without_tour() -> World {
  var world = World()
  world.handle(:release)
  world
}

pub fn after_steps(steps: Int) -> World {
  var world = without_tour()
  run_for(edit world, steps)
  world
}

pub fn run_for(edit world: World, steps: Int) {
  for _ in 0..steps { world.step() }
}

// Takes a step at a time, and at least one, until the print is at rest.
pub fn settle(edit world: World, most_steps: Int = 6000) {
  settle_by(edit world, most_steps, (edit running) => running.step())
}

// The same, for a test that takes each frame's steps itself, and checks something as it goes.
pub fn settle_by(edit world: World, most_steps: Int, run_frame: fn(edit World)) {
  deadline = world.now + most_steps
  while world.now < deadline {
    run_frame(edit world)
    if world.engraver.is_at_rest() { return }
  }

  panic("the engraver never came to rest")
}

pub fn set_ink(edit world: World, ink_percent: Int) {
  world.set(Settings { ..world.settings, ink_percent })
}

pub fn turn_border(edit world: World, has_border: Bool) {
  world.set(Settings { ..world.settings, has_border })
}

pub fn hold(edit world: World, tool: Tool, at: Vec2, steps: Int) {
  world.set(Settings { ..world.settings, tool })
  world.handle(:press(at))
  run_for(edit world, steps)
  world.handle(:release)
}

// Drags whichever tool is chosen, at an even pace.
pub fn drag(edit world: World, from: Vec2, to: Vec2, steps: Int) {
  world.handle(:press(from))
  for k in 1..=steps {
    world.handle(:move(from.mix(to, F32(k) / F32(steps))))
    world.step()
  }

  world.handle(:release)
}

pub fn drag_lamp(edit world: World, to: Vec2) { drag(edit world, copy world.design.lamp, to, 30) }
