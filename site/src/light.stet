// How dark the relief looks under the lamp. The engraver and the shaders both go by this.
import shading { Vec2, Vec3, mix, saturate, smoothstep, sqrt }
import ./oval
import ./relief { Clay, Surface, rough_height_at }

const shadow_samples = 10

// The direction toward a lamp that's placed at `lamp`. It shines straight down from the middle of
// the plate, and ever lower as it's moved away.
pub fn toward(lamp: Vec2) -> Vec3 { Vec3.of(lamp - oval.center, 400).normalize_or_zero() }

// This runs from 0 for bare paper to 1 for solid ink.
pub fn darkness(cells: [Clay], at: Vec2, surface: Surface, light: Vec3) -> F32 {
  normal = Vec3.of(surface.slope * -1, 1) / sqrt(1 + surface.slope.length_squared())
  facing = saturate(normal.dot(light))
  direct = facing * mix(facing, 1, 0.6) * exposure(cells, at, surface.height, light)

  // A little light comes back from the far side, which keeps the shaded side of a form round.
  bounced = 0.1 + 0.12 * normal.z + 0.16 * saturate(-normal.xy().dot(light.xy()))
  1 - saturate(0.84 * direct + bounced) * (1 - surface.stain)
}

// How much of the lamp can be seen from a place, over the hills that are in its way.
fn exposure(cells: [Clay], at: Vec2, height: F32, light: Vec3) -> F32 {
  var headroom: F32 = 1
  for k in 1..=shadow_samples {
    distance = 8 + F32(k) * (4 + F32(k) * 1.5)
    ground = rough_height_at(cells, at.x + light.x * distance, at.y + light.y * distance)
    headroom = min(headroom, (height - ground) / distance + light.z)
  }

  smoothstep(-0.25, 0.3, headroom)
}
