// An engraved line is a chain of short, straight cuts. They're measured in whole grains, so that
// the distances between them can be proved.

// The plate is a square, this many grains on a side.
pub const plate_grains = 15_360

// The ends of cuts stay this far apart. gap.stet proves that their middles then stay apart too.
pub const clearance = 52
pub const longest_cut = 56
pub const widest_cut = 120

pub type Coordinate = Int where 0 <= it < plate_grains
pub type Width = Int where 0 <= it <= widest_cut
pub type Layer = main | crossing

pub data Point { x: Coordinate, y: Coordinate }

// How wide a cut is at each of its ends.
pub data Swell { from: Width, to: Width }

// Lines are numbered in the order that they start. `level` says which contour the line follows.
pub data Line { number: Int, layer: Layer, level: Int }

// `made_at` is the step of the world at which the cut was made.
pub data Cut { line: Line, from: Point, to: Point, swell: Swell, made_at: Int = 0 }

// The border's cuts, and any that only replaces another, have this date so as not to look wet.
pub const long_ago = -1000

// A file holds tens of thousands of cuts, and they take half the room as flat rows.
type Row = (Int, Layer, Int, Coordinate, Coordinate, Coordinate, Coordinate, Width, Width, Int)

pub Cut is StandIn {
  fn stand_in(self) -> Row {
    (
      @line.number,
      @line.layer,
      @line.level,
      @from.x,
      @from.y,
      @to.x,
      @to.y,
      @swell.from,
      @swell.to,
      @made_at,
    )
  }

  fn from_stand_in(take row: Row) -> Cut? {
    (number, layer, level, x0, y0, x1, y1, width0, width1, made_at) = row
    Cut {
      line: Line { number, layer, level },
      from: Point { x: x0, y: y0 },
      to: Point { x: x1, y: y1 },
      swell: Swell { from: width0, to: width1 },
      made_at,
    }
  }
}

pub fn distance_squared(a: Point, b: Point) -> Int {
  (a.x - b.x) * (a.x - b.x) + (a.y - b.y) * (a.y - b.y)
}

pub fn are_apart(a: Point, b: Point) -> Bool { distance_squared(a, b) >= clearance * clearance }

// All cuts are about as long as each other, so the ink that one holds goes by its width alone.
pub fn Swell.ink(self) -> Int { @from + @to }

pub fn Cut.has_proper_length(self) -> Bool {
  are_apart(@from, @to) and distance_squared(@from, @to) <= longest_cut * longest_cut
}

pub fn Cut.is_clear_of(self, point: Point) -> Bool {
  are_apart(@from, point) and are_apart(@to, point)
}

pub fn Cut.ends_at(self, point: Point) -> Bool { @from == point or @to == point }

// Whether a point on this cut's line is between its ends.
pub fn Cut.spans(self, point: Point) -> Bool {
  max(distance_squared(@from, point), distance_squared(@to, point)) <= longest_cut * longest_cut
}

// Whether two cuts are neighboring links of one line, so that one runs on from an end of the other.
pub fn are_joined(a: Cut, b: Cut) -> Bool {
  a.line == b.line and (runs_on(a.from, a.to, b) or runs_on(a.to, a.from, b))
}

fn runs_on(start: Point, joint: Point, next: Cut) -> Bool {
  (next.from == joint and bends_gently(start, joint, next.to))
    or (next.to == joint and bends_gently(start, joint, next.from))
}

// Whether a path turns by less than 60 degrees at a joint. That leaves no way to fit a third cut
// there, so a line can't fork.
pub fn bends_gently(start: Point, joint: Point, end: Point) -> Bool {
  2 * distance_squared(start, end)
    > 3 * (distance_squared(start, joint) + distance_squared(joint, end))
}

pub fn can_share_plate(a: Cut, b: Cut) -> Bool {
  a.line.layer != b.line.layer
    or (a.is_clear_of(b.from) and a.is_clear_of(b.to))
    or are_joined(a, b)
}
