// What the engraver is working toward: where each line belongs, and how wide it should be there.
import shading { Vec2, saturate, vec2 }
import ./cut { Cut, Layer, Swell, Width, widest_cut }
import ./lay { Field, Pattern }
import ./light
import ./oval { grains_per_unit, plate_size }
import ./relief { Clay, Relief, blur_radius }
import ./seeds { Seed }
import ./tiles { TileId, tile_grains }

// Rounding a cut's end to whole grains still leaves this within the lengths that the plate allows.
pub const cut_length: F32 = 54 / grains_per_unit

// The crossing layer only goes where it's darker than this.
const deep_shade: F32 = 0.52

// The lines take their tone from `relief`, but their course from `form`, which is a softened copy.
// So they sweep over small details, and don't tangle at a steep edge.
pub type Design {
  pub readonly relief: Relief,
  form: Relief,
  pub lamp: Vec2,
  pub pattern: Pattern = :ruled,
}

pub fn Design.new(take relief: Relief, lamp: Vec2) -> Design {
  Design { form: softened(relief), relief, lamp }
}

pub fn Design.replace_relief(edit self, take relief: Relief) {
  @form = softened(relief)
  @relief = relief
}

fn softened(relief: Relief) -> Relief {
  var form = Relief.of(_ => Clay {})
  form.soften_from(relief, Vec2.zero(), vec2(plate_size, plate_size))
  form
}

// Changes the clay within `radius` of a place.
pub fn Design.rework(edit self, center: Vec2, radius: F32, change: fn(Vec2, edit Clay)) {
  @relief.rework(center - radius, center + radius, change)
  @form.soften_from(@relief, center - radius - blur_radius, center + radius + blur_radius)
}

pub fn Design.field_at(self, layer: Layer, at: Vec2) -> Field {
  lay.field_at(@pattern, layer, at, @form.at(at))
}

// Finds the place on a contour that's near a guess, by Newton's method.
pub fn Design.settle(self, layer: Layer, level: Int, guess: Vec2) -> Vec2? {
  var at = guess
  for _ in 0..5 {
    move = @field_at(layer, at).move_to(level)
    at += move
    if move.length() < 0.2 { return at }
  }

  none
}

// A seed on the main contour that's nearest to a place.
pub fn Design.seed_near(self, place: Vec2) -> Seed? {
  level = @field_at(:main, place).nearest_level()
  at = try @settle(:main, level, place)
  if @width_at(:main, level, at) is none { return none }
  Seed { at: oval.point_at(at), layer: :main, level }
}

// How wide a line should be at a place, or none if it doesn't belong there.
pub fn Design.width_at(self, layer: Layer, level: Int, at: Vec2) -> Width? {
  if not oval.contains(at) { return none }
  field = @field_at(layer, at)
  if field.move_to(level).length() > 0.35 { return none }
  band = try field.band(level)
  darkness = @darkness_at(at)
  if layer == :crossing and darkness < deep_shade { return none }
  (band * coverage(layer, darkness) * grains_per_unit).round().to_int_clamped(0, widest_cut)
}

// How wide a cut should be now, or none if it no longer belongs where it is.
pub fn Design.swell_for(self, made: Cut) -> Swell? {
  Swell {
    from: try @width_at(made.line.layer, made.line.level, oval.place_of(made.from)),
    to: try @width_at(made.line.layer, made.line.level, oval.place_of(made.to)),
  }
}

// How much ink a tile will hold once it's as dark as it should be.
pub fn Design.ink_wanted(self, tile: TileId) -> Size {
  (corner, third) = (oval.place_of(tiles.corner_of(tile)), F32(tile_grains) / grains_per_unit / 3)
  var area: F32 = 0
  for k in 0..9 {
    at = corner + vec2(F32(k % 3) + 0.5, F32(k / 3) + 0.5) * third
    if not oval.contains(at) { continue }
    darkness = @darkness_at(at)
    area += (coverage(:main, darkness) + coverage(:crossing, darkness)) * third * third
  }

  // A cut's ink is twice its mean width, in grains.
  (2 * area / cut_length * grains_per_unit).to_int_clamped(0, 1_000_000)
}

pub fn Design.darkness_at(self, at: Vec2) -> F32 {
  light.darkness(@relief.cells, at, @relief.at(at), light.toward(@lamp))
}

// How much of the paper a layer should cover.
fn coverage(layer: Layer, darkness: F32) -> F32 {
  depth = saturate(darkness - deep_shade)
  match layer {
    :main => darkness * 0.8 - depth * 0.2
    :crossing => depth * (0.8 + depth)
  }
}
