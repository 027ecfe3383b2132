// The border is one closed line, just inside the rim. Its cuts are always the same ones.
import shading { direction, vec2 }
import ./cut { Cut, Line, Point, Swell, long_ago }
import ./oval

const radii = vec2(397, 463)
const perimeter: F32 = 2705.8
const width = 32

// This many make each cut about as long as a burin's.
pub const cut_count = 800

// The print's own lines are numbered from 0, so none of them can pass for this one.
pub const line = Line { number: -1, layer: :main, level: 0 }

pub const ink = cut_count * 2 * width

// Saved files hold these cuts, and are refused if they have any others. So they mustn't move.
const joints = evenly_spaced()

pub fn cut_at(index: Int) -> Cut {
  claim result.line.layer == :main and result.swell == Swell { from: 32, to: 32 }

  Cut {
    line,
    from: joints[index],
    to: joints[(index + 1) % cut_count],
    swell: Swell { from: width, to: width },
    made_at: long_ago,
  }
}

pub fn has(made: Cut) -> Bool {
  any index in 0..cut_count { cut_at(index) == made }
}

// Equal angles wouldn't give equal cuts, so each turn goes by the pace halfway along its cut.
fn evenly_spaced() -> List<Point> {
  claim result.size == cut_count

  length = perimeter / F32(cut_count)
  var points = List<Point>(), angle: F32 = 0
  for _ in 0..cut_count {
    points.push(oval.point_at(oval.center + direction(angle) * radii))
    angle += length / pace_at(angle + length / pace_at(angle) / 2)
  }

  points
}

// How many units the border runs for each radian.
fn pace_at(angle: F32) -> F32 { (direction(angle).perpendicular() * radii).length() }
