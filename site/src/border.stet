// The border is one closed line, just inside the rim. Its cuts are always the same ones. To ask
// whether a cut is one of them, use `owns`.
import shading { direction, vec2 }
import ./cut { Coordinate, Cut, Line, Point, Swell, clearance, long_ago, plate_grains, widest_cut }
import ./oval { grains_per_unit }

// These are in units. The perimeter has no exact formula, so it has to be changed with the radii.
const radii = vec2(397, 463)
const perimeter: F32 = 2705.8

// This is in grains.
const width = 32

// Other cuts end this many grains inside its oval, so the widest ink just reaches its outer edge.
const inset = (widest_cut - width) / 2

// That leaves them an oval that has these radii, in grains.
const inner_wide = (radii.x * grains_per_unit).to_int_clamped() - inset
const inner_tall = (radii.y * grains_per_unit).to_int_clamped() - inset

// It only stops other lines within this many units of the rim. That's its own distance from the
// rim, and then the clearance, rounded up.
pub const reach: F32 = oval.radii.x - radii.x + (F32(clearance) / grains_per_unit).ceil()

// This many make each cut about as long as a burin's.
pub const cut_count = 800

// The print's own lines are numbered from 0, so none of them can pass for this one. Claims compare
// with it themselves, so that they don't share a slip in `owns`.
pub const line = Line { number: -1, layer: :main, level: 0 }

pub const ink = cut_count * 2 * width

// Saved files hold these cuts, and are refused if they have any others. So they mustn't move.
const joints = evenly_spaced()

pub fn cut_at(index: Int) -> Cut {
  claim result.line.layer == :main and result.swell == Swell { from: 32, to: 32 }

  Cut {
    line,
    from: joints[index],
    to: joints[(index + 1) % cut_count],
    swell: Swell { from: width, to: width },
    made_at: long_ago,
  }
}

pub fn owns(made: Cut) -> Bool { made.line == line }

// Whether a cut is one of the border's in every detail. This is slow, and only a cut from a file
// can be on the border's line and fail it.
pub fn is_genuine(made: Cut) -> Bool {
  any index in 0..cut_count { cut_at(index) == made }
}

// Whether a cut is far enough in for its ink to stay inside the border, however much it swells.
pub fn encloses(made: Cut) -> Bool { is_well_inside(made.from) and is_well_inside(made.to) }

fn is_well_inside(point: Point) -> Bool { is_in_oval(point.x, point.y, inner_wide, inner_tall) }

// All four numbers are in grains, and the oval is in the middle of the plate.
fn is_in_oval(x: Coordinate, y: Coordinate, wide: Coordinate, tall: Coordinate) -> Bool {
  (across, down) = ((x - plate_grains / 2) * tall, (y - plate_grains / 2) * wide)
  across * across + down * down <= wide * tall * wide * tall
}

// The widest ink round either end of such a cut is inside the oval whose radii are 398.25 and
// 464.25 units, which is a quarter of a unit beyond the border's outer edge. The ink is at (`x`,
// `y`) from the plate's center, and (`dx`, `dy`) from that end.
pub proof fn ink_stays_inside(made: Cut, end: Point, dx: Int, dy: Int) {
  require encloses(made) and made.ends_at(end)
  require 4 * (dx * dx + dy * dy) <= widest_cut * widest_cut

  spec x = end.x + dx - 7680
  spec y = end.y + dy - 7680
  claim x * x * 7428 * 7428 + y * y * 6372 * 6372 <= 6372 * 6372 * 7428 * 7428

  // These weights make the bounds on the two axes add up.
  bound_on_square(end.x - 7680, dx, 95)
  bound_on_square(end.y - 7680, dy, 123)
}

proof fn bound_on_square(a: Int, b: Int, weight: Int) {
  claim weight * (a + b) * (a + b) <= (weight + 1) * (a * a + weight * b * b)

  // This square is the difference between the two sides.
  prove (a - weight * b) * (a - weight * b) >= 0
}

// Equal angles wouldn't give equal cuts, so each turn goes by the pace halfway along its cut.
fn evenly_spaced() -> List<Point> {
  claim result.size == cut_count

  length = perimeter / F32(cut_count)
  var points = List<Point>(), angle: F32 = 0
  for _ in 0..cut_count {
    points.push(oval.point_at(oval.center + direction(angle) * radii))
    angle += length / pace_at(angle + length / pace_at(angle) / 2)
  }

  points
}

// How many units the border runs for each radian.
fn pace_at(angle: F32) -> F32 { (direction(angle).perpendicular() * radii).length() }
