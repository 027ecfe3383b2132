// Ways to shape a relief.
import shading { Vec2, saturate }
import ./relief { Relief }

// Falls smoothly from 1 at the center to 0 at the radius.
pub fn bell(distance: F32, radius: F32) -> F32 { saturate(1 - (distance / radius).powi(2)).powi(3) }

// Raises a soft hill, or makes a dent if the height is negative.
pub fn mound(edit relief: Relief, center: Vec2, radius: F32, height: F32) {
  relief.rework(center - radius, center + radius, (at, edit clay) => {
    clay.height += height * bell((at - center).length(), radius)
  })
}
