// Everything on the engraver's bench. Nothing here is on the GPU, so the work outlasts its loss.
import shading { Vec2, vec2 }
import ./design { Design }
import ./engraver { Engraver }
import ./portrait

const tiles_reviewed_in_a_step = 40

// `now` counts steps. `relief_version` goes up at each change, so that the GPU's copy can follow.
pub type World {
  pub readonly design: Design,
  pub readonly engraver: Engraver,
  pub readonly now: Int = 0,
  pub readonly relief_version: Int = 0,
}

pub fn World.new() -> World {
  design = Design(portrait.sculpt(), vec2(130, 150))
  var world = World { engraver: Engraver(design), design }
  world.begin_at(vec2(450, 560))
  world
}

pub fn World.begin_at(edit self, place: Vec2) {
  if @design.seed_near(place) is some(seed) { @engraver.begin_at(seed, @design) }
}

// The page calls this 60 times a second.
pub fn World.step(edit self) {
  @now += 1
  @engraver.go_on_reviewing(tiles_reviewed_in_a_step, @design)
  @engraver.step(@design, @now)
}
