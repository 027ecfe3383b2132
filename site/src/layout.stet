// Where things are on the banknote, in the plate's units. style.css has the same two sizes.
import shading { Camera2d, Vec2, vec2 }

// `model` and `pot` are the centers of the two rosettes.
pub data Layout { camera: Camera2d, model: Vec2, pot: Vec2, rosette_scale: F32 }

// A lamp that's off the note shows this far inside it, which is enough for all of its disc.
const lamp_inset: F32 = 24

pub const wide = Layout {
  camera: Camera2d { top_left: vec2(-420, -50), size: vec2(1800, 1060) },
  model: vec2(-158, 480),
  pot: vec2(1118, 480),
  rosette_scale: 1,
}

const tall = Layout {
  camera: Camera2d { top_left: vec2(0, -170), size: vec2(960, 1500) },
  model: vec2(212, 1075),
  pot: vec2(748, 1075),
  rosette_scale: 0.74,
}

pub fn fitting(width: F64, height: F64) -> Layout {
  if width >= height { wide } else { tall }
}

// `uv` runs from (0, 0) to (1, 1) across the note.
pub fn Layout.place_at(self, uv: Vec2) -> Vec2 { @camera.top_left + uv * @camera.size }

// Where a lamp shows, and can be picked up. Its own place may only be on the other note.
pub fn Layout.place_for_lamp(self, lamp: Vec2) -> Vec2 {
  (low, high) = (@camera.top_left, @camera.top_left + @camera.size)
  if low.x <= lamp.x <= high.x and low.y <= lamp.y <= high.y { return lamp }
  lamp.max(low + lamp_inset).min(high - lamp_inset)
}

// In any window, any lamp shows on the note.
pub proof fn lamp_is_in_sight(width: F64, height: F64, lamp: Vec2) {
  require not lamp.x.is_nan() and not lamp.y.is_nan()

  spec at = fitting(width, height).place_for_lamp(lamp)
  claim if width >= height {
    -420 <= at.x <= 1380 and -50 <= at.y <= 1010
  } else {
    0 <= at.x <= 960 and -170 <= at.y <= 1330
  }
}
