// The lay of the lines: which way they run, and how many there's room for.
//
// Every line follows a contour of a smooth field, which is a ramp across the plate less the height
// of the relief. So lines are straight on flat ground, and bow over a hill as hoops round a barrel.
// Contours are numbered by their level, and are ranked like the marks on a ruler. Where they draw
// together the odd ones thin out and stop, then every other one of the rest, and so on.
//
// A slope can also cancel the ramp, and leave a gap that has no contour. Infill lines cover that.
// They follow a second field, which is the ramp alone, so they run as they would on flat ground.
import shading { Vec2, cos, direction, sin, smoothstep, vec2 }
import ./cut { Layer }
import ./oval
import ./relief { Surface }

// A line tapers to nothing as its neighbors close in from `roomy` to `tightest`.
const tightest: F32 = 3.5
const roomy: F32 = 4.7

// On flat ground every fourth level is cut, which leaves two ranks for where the contours spread.
const units_per_level: F32 = 1.3
const widest_stride = 64

// A line's course is kept in its level. The infill's levels are numbered round this one, far above
// any that the clay can reach. Three things depend on the number, and lay.tests checks them:
// - Saved files hold levels, so with any other number their infill would be lifted as out of place.
// - It's a multiple of twice the widest stride, so that infill lines taper as flat ground's do.
// - It's a multiple of `ration.whole`, so that they're ranked for ink as flat ground's are.
const infill_origin = 8192

const across_ruled = direction(1.2)
const across_crossing = direction(2.3)

// Which of the two fields a line follows.
pub type Course = clay | infill

// The field at one place. `gradient` is how fast the level rises, and which way.
pub data Field { level: F32, gradient: Vec2 }

// The way that the main lines run over flat ground. The crossing ones are always straight.
pub table Pattern | label: Str {
  ruled           | "Ruled lines"
  waves           | "Waves"
  rings           | "Rings"
}

pub fn clay_field_at(pattern: Pattern, layer: Layer, at: Vec2, surface: Surface) -> Field {
  ramp = if layer == :main { pattern.ramp_at(at) } else { straight_ramp(across_crossing, at) }
  bow: F32 = if layer == :main { 0.46 } else { 0.36 }
  Field {
    level: (ramp.level - bow * surface.height) / units_per_level,
    gradient: (ramp.gradient - surface.slope * bow) / units_per_level,
  }
}

pub fn infill_field_at(pattern: Pattern, layer: Layer, at: Vec2) -> Field {
  flat = clay_field_at(pattern, layer, at, Surface { height: 0, slope: Vec2.zero(), stain: 0 })
  Field { ..flat, level: flat.level + F32(infill_origin) }
}

pub fn course_of(level: Int) -> Course {
  if level > infill_origin / 2 { :infill } else { :clay }
}

fn Pattern.ramp_at(self, at: Vec2) -> Field {
  match self {
    :ruled => straight_ramp(across_ruled, at)
    :waves => Field {
      level: at.y + 3.5 * sin(at.x / 12),
      gradient: vec2(cos(at.x / 12) * 3.5 / 12, 1),
    }
    :rings => {
      away = at - oval.center
      Field { level: away.length(), gradient: away.normalize_or_zero() }
    }
  }
}

fn straight_ramp(gradient: Vec2, at: Vec2) -> Field { Field { level: gradient.dot(at), gradient } }

// How many levels apart the lines have to be here. It's always a power of two.
pub fn Field.stride(self) -> Int {
  least = tightest * @gradient.length()
  var stride = 1
  while stride < widest_stride and F32(stride) < least { stride *= 2 }
  stride
}

pub fn Field.nearest_level(self) -> Int {
  stride = @stride()
  (@level / F32(stride)).round().to_int_clamped() * stride
}

// How broad a band of paper a line has to darken here, or none if it has no room. As one line
// tapers away its neighbors take over its band, so the tone doesn't change.
pub fn Field.band(self, level: Int) -> F32? {
  stride = @stride()
  if level % stride != 0 { return none }
  spacing = min(F32(stride) / @gradient.length(), 2 * tightest)
  presence = smoothstep(tightest, roomy, spacing)
  is_next_to_go = level % (2 * stride) != 0
  spacing * if is_next_to_go { presence } else { 2 - presence }
}

// The shortest move that would reach a contour, if the field went on as it is here.
pub fn Field.move_to(self, level: Int) -> Vec2 {
  @gradient * ((F32(level) - @level) / max(@gradient.length_squared(), 0.0001))
}

pub fn Field.along(self) -> Vec2 { @gradient.perpendicular().normalize_or_zero() }
