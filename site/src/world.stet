// Everything on the engraver's bench. Nothing here is on the GPU, so the work outlasts its loss.
import shading { Vec2, vec2 }
import ./modeling
import ./relief { Clay, Relief }

// `relief_version` goes up whenever the relief changes, so that the GPU's copy can follow it.
pub type World {
  pub readonly relief: Relief,
  pub readonly lamp: Vec2,
  pub readonly relief_version: Int = 0,
}

pub fn World.new() -> World {
  var hills = Relief.of(_ => Clay {})
  modeling.mound(edit hills, vec2(400, 400), 240, 150)
  modeling.mound(edit hills, vec2(600, 620), 180, 110)
  World { relief: hills, lamp: vec2(130, 130) }
}
