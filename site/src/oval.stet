// The picture is an oval on the plate. Everything but the rules measures it in units, which are
// about a pixel each, and not in whole grains.
import shading { Vec2, vec2 }
import ./cut { Point, plate_grains }
import ./tiles { TileId, tiles_between }

pub const grains_per_unit: F32 = 16
pub const plate_size = F32(plate_grains) / grains_per_unit
pub const center = vec2(plate_size / 2, plate_size / 2)
pub const radii = vec2(400, 466)

// Roughly how far a place is outside the oval. It's negative inside.
pub fn distance(at: Vec2) -> F32 {
  scaled = (at - center) / radii
  (scaled.length() - 1) * (scaled.length() + 0.004) / ((scaled / radii).length() + 0.00001)
}

pub fn contains(at: Vec2) -> Bool { ((at - center) / radii).length_squared() < 1 }

// Moves a place that's outside the oval toward its center, until it's just within the rim.
pub fn pulled_inside(at: Vec2) -> Vec2 {
  how_far_out = ((at - center) / radii).length() * 1.00001
  if how_far_out <= 1 { at } else { center + (at - center) / how_far_out }
}

// Whether any of the oval is within `reach` of a place. `distance` is too rough for this, so it
// closes in on the nearest place on the rim, which is `away * squares / (squares + pull)`.
pub fn is_within(reach: F32, at: Vec2) -> Bool {
  if contains(at) { return true }
  (away, squares) = (at - center, radii * radii)
  var pull: F32 = 0
  for _ in 0..6 {
    pull += ((away * radii / (squares + pull)).length() - 1) * (radii.x * radii.y + pull)
  }

  (away * pull / (squares + pull)).length() < reach
}

pub fn point_at(at: Vec2) -> Point {
  Point {
    x: (at.x * grains_per_unit).round().to_int_clamped(0, plate_grains - 1),
    y: (at.y * grains_per_unit).round().to_int_clamped(0, plate_grains - 1),
  }
}

pub fn place_of(point: Point) -> Vec2 { vec2(F32(point.x), F32(point.y)) / grains_per_unit }

pub fn tiles_around(place: Vec2, radius: F32) -> List<TileId> {
  tiles_between(point_at(place - radius), point_at(place + radius))
}
