// Where things are on the banknote, in the plate's units. style.css has the same two sizes.
import shading { Camera2d, Vec2, vec2 }

// `model` and `pot` are the centers of the two rosettes.
pub data Layout { camera: Camera2d, model: Vec2, pot: Vec2, rosette_scale: F32 }

const wide = Layout {
  camera: Camera2d { top_left: vec2(-420, -50), size: vec2(1800, 1060) },
  model: vec2(-158, 480),
  pot: vec2(1118, 480),
  rosette_scale: 1,
}

const tall = Layout {
  camera: Camera2d { top_left: vec2(0, -170), size: vec2(960, 1500) },
  model: vec2(212, 1075),
  pot: vec2(748, 1075),
  rosette_scale: 0.74,
}

pub fn fitting(width: F64, height: F64) -> Layout {
  if width >= height { wide } else { tall }
}

// `uv` runs from (0, 0) to (1, 1) across the note.
pub fn Layout.place_at(self, uv: Vec2) -> Vec2 { @camera.top_left + uv * @camera.size }
