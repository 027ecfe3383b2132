// What the engraver is working toward: where each line belongs, and how wide it should be there.
import shading { Vec2, saturate, vec2 }
import ./cut { Cut, Layer, Swell, Width, widest_cut }
import ./lay { Course, Field, Pattern, course_of }
import ./light
import ./oval { grains_per_unit, plate_size }
import ./relief { Clay, Relief, blur_radius }
import ./seeds { Seed }
import ./tiles { TileId, tile_grains }

// Rounding a cut's end to whole grains still leaves this within the lengths that the plate allows.
pub const cut_length: F32 = 54 / grains_per_unit

// The crossing layer only goes where it's darker than this.
const deep_shade: F32 = 0.52

// Infill keeps this far from the lines that follow the clay, which is just over the clearance.
const infill_margin: F32 = 3.3

// A burin can't be relied on to follow a contour if the cosine of its turn in one cut is less.
const tightest_bend: F32 = 0.8

// Where the contours spread out, a guess can slide a long way before it settles on one.
const farthest_slide: F32 = 6

// The lines take their tone from `relief`, but their course from `form`, which is a softened copy.
// So they sweep over small details, and don't tangle at a steep edge.
pub type Design {
  pub readonly relief: Relief,
  form: Relief,
  pub lamp: Vec2,
  pub pattern: Pattern = :ruled,
}

pub fn Design.new(take relief: Relief, lamp: Vec2) -> Design {
  Design { form: softened(relief), relief, lamp }
}

pub fn Design.replace_relief(edit self, take relief: Relief) {
  @form = softened(relief)
  @relief = relief
}

fn softened(relief: Relief) -> Relief {
  var form = Relief.of(_ => Clay {})
  form.soften_from(relief, Vec2.zero(), vec2(plate_size, plate_size))
  form
}

// Changes the clay within `radius` of a place.
pub fn Design.rework(edit self, center: Vec2, radius: F32, change: fn(Vec2, edit Clay)) {
  @relief.rework(center - radius, center + radius, change)
  @form.soften_from(@relief, center - radius - blur_radius, center + radius + blur_radius)
}

// For the field that a line follows, pass `course_of` its level.
pub fn Design.field_at(self, course: Course, layer: Layer, at: Vec2) -> Field {
  match course {
    :clay => lay.clay_field_at(@pattern, layer, at, @form.at(at))
    :infill => lay.infill_field_at(@pattern, layer, at)
  }
}

// Finds the place on a contour that's near a guess, by Newton's method.
pub fn Design.settle(self, layer: Layer, level: Int, guess: Vec2) -> Vec2? {
  course = course_of(level)
  var at = guess
  for _ in 0..5 {
    move = @field_at(course, layer, at).move_to(level)
    at += move
    if move.length() < 0.2 { return at }
  }

  none
}

// A seed for a main line that belongs close to a place. Infill is only for where the clay has none.
pub fn Design.seed_near(self, place: Vec2) -> Seed? {
  for course in [Course.clay, Course.infill] {
    level = @field_at(course, :main, place).nearest_level()
    at = @settle(:main, level, place) else continue
    if (at - place).length() <= farthest_slide and @width_at(:main, level, at) is not none {
      return Seed { at: oval.point_at(at), layer: :main, level }
    }
  }

  none
}

// How wide a line should be at a place, or none if it doesn't belong there.
pub fn Design.width_at(self, layer: Layer, level: Int, at: Vec2) -> Width? {
  if not oval.contains(at) { return none }
  course = course_of(level)
  field = @field_at(course, layer, at)
  if field.move_to(level).length() > 0.35 { return none }
  band = try field.band(level)
  darkness = @darkness_at(at)
  if layer == :crossing and darkness < deep_shade { return none }
  if course == :infill and not @is_in_gap(layer, at) { return none }
  (band * coverage(layer, darkness) * grains_per_unit).round().to_int_clamped(0, widest_cut)
}

// Whether no line that follows the clay comes near a place. It looks a little way off in four
// directions, for a contour that has a line where it's crossed.
fn Design.is_in_gap(self, layer: Layer, at: Vec2) -> Bool {
  here = @field_at(:clay, layer, at)
  along = here.along() * infill_margin
  for way in [along.perpendicular(), along.perpendicular() * -1, along, along * -1] {
    there = @field_at(:clay, layer, at + way)
    levels = [here.level, there.level].map(level => level.floor().to_int_clamped()).sorted()
    for level in levels[0] + 1..=levels[1] {
      crossed = at + way * ((F32(level) - here.level) / (there.level - here.level))
      if @can_follow(layer, level, crossed) { return false }
    }
  }

  true
}

// Whether a contour of the clay has room for a line here, and is straight enough to be cut.
fn Design.can_follow(self, layer: Layer, level: Int, at: Vec2) -> Bool {
  field = @field_at(:clay, layer, at)
  oval.contains(at)
    and field.band(level) is not none
    and @field_at(:clay, layer, at + field.along() * cut_length).along().dot(field.along())
      > tightest_bend
}

// How wide a cut should be now, or none if it no longer belongs where it is.
pub fn Design.swell_for(self, made: Cut) -> Swell? {
  Swell {
    from: try @width_at(made.line.layer, made.line.level, oval.place_of(made.from)),
    to: try @width_at(made.line.layer, made.line.level, oval.place_of(made.to)),
  }
}

// How much ink a tile will hold once it's as dark as it should be.
pub fn Design.ink_wanted(self, tile: TileId) -> Size {
  (corner, third) = (oval.place_of(tiles.corner_of(tile)), F32(tile_grains) / grains_per_unit / 3)
  var area: F32 = 0
  for k in 0..9 {
    at = corner + vec2(F32(k % 3) + 0.5, F32(k / 3) + 0.5) * third
    if not oval.contains(at) { continue }
    darkness = @darkness_at(at)
    area += (coverage(:main, darkness) + coverage(:crossing, darkness)) * third * third
  }

  // A cut's ink is twice its mean width, in grains.
  (2 * area / cut_length * grains_per_unit).to_int_clamped(0, 1_000_000)
}

pub fn Design.darkness_at(self, at: Vec2) -> F32 {
  light.darkness(@relief.cells, at, @relief.at(at), light.toward(@lamp))
}

// How much of the paper a layer should cover.
fn coverage(layer: Layer, darkness: F32) -> F32 {
  depth = saturate(darkness - deep_shade)
  match layer {
    :main => darkness * 0.8 - depth * 0.2
    :crossing => depth * (0.8 + depth)
  }
}
