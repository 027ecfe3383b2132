// The plate only measures between the ends of cuts. This proves that that's enough: no point along
// one cut comes within the minimum gap of any point along another, and so they can't cross either.
// Neighboring cuts of one line are let off, so it also proves that they only form a plain chain.
import ./cut { Cut, Point, are_joined, bends_gently, can_share_plate, clearance, longest_cut }
import ./plate { Plate }
import ./tiles { TileId }

pub const minimum_gap = 33

spec fn square(x: Int, y: Int) -> Int { x * x + y * y }

// The coordinate that's `part / whole` of the way from one to another, multiplied by `whole`.
spec fn along(from: Int, to: Int, part: Int, whole: Int) -> Int {
  from * (whole - part) + to * part
}

// The two points are `s / whole` of the way along a, and `t / whole` of the way along b.
spec fn keeps_gap(a: Cut, b: Cut, s: Int, t: Int, whole: Int) -> Bool {
  x = along(a.from.x, a.to.x, s, whole) - along(b.from.x, b.to.x, t, whole)
  y = along(a.from.y, a.to.y, s, whole) - along(b.from.y, b.to.y, t, whole)
  square(x, y) >= minimum_gap * minimum_gap * whole * whole
}

// On any plate, the middles of two lines in one layer are everywhere the minimum gap apart.
pub proof fn lines_keep_the_gap(
  plate: Plate,
  home_of_a: TileId,
  home_of_b: TileId,
  a: Cut,
  b: Cut,
  s: Int,
  t: Int,
  whole: Int,
) {
  require plate.tiles[home_of_a].cuts.has(a) and plate.tiles[home_of_b].cuts.has(b)
  require a.line.layer == b.line.layer and whole > 0 and 0 <= s <= whole and 0 <= t <= whole

  // A line keeps the gap from itself too, apart from cuts that meet end to end.
  require a.line != b.line
    or (a.from != b.from and a.from != b.to and a.to != b.from and a.to != b.to)
  claim keeps_gap(a, b, s, t, whole)

  cuts_keep_the_gap(a, b, s, t, whole)
}

// On any plate, no three cuts of a layer meet at a point.
pub proof fn lines_never_fork(
  plate: Plate,
  home_of_a: TileId,
  home_of_b: TileId,
  home_of_c: TileId,
  a: Cut,
  b: Cut,
  c: Cut,
  joint: Point,
) {
  require plate.tiles[home_of_a].cuts.has(a) and plate.tiles[home_of_b].cuts.has(b)
  require plate.tiles[home_of_c].cuts.has(c) and a != b and b != c and a != c
  require a.line.layer == b.line.layer == c.line.layer
  claim not (a.ends_at(joint) and b.ends_at(joint) and c.ends_at(joint))

  if a.ends_at(joint) and b.ends_at(joint) and c.ends_at(joint) {
    meet_gently(a, b, joint)
    meet_gently(b, c, joint)
    meet_gently(a, c, joint)
    no_room_for_three(far_end(a, joint), far_end(b, joint), far_end(c, joint), joint)
  }
}

// On any plate, two cuts of a layer that share an end are of one line, and lead away from each
// other, at more than a right angle. So they touch nowhere else.
pub proof fn lines_never_fold_back(
  plate: Plate,
  home_of_a: TileId,
  home_of_b: TileId,
  a: Cut,
  b: Cut,
  joint: Point,
) {
  require plate.tiles[home_of_a].cuts.has(a) and plate.tiles[home_of_b].cuts.has(b) and a != b
  require a.line.layer == b.line.layer and a.ends_at(joint) and b.ends_at(joint)
  claim a.line == b.line and dot(far_end(a, joint), far_end(b, joint), joint) < 0
}

spec fn far_end(cut: Cut, joint: Point) -> Point {
  if cut.from == joint { cut.to } else { cut.from }
}

// The dot product of the ways from a joint to two points.
spec fn dot(a: Point, b: Point, joint: Point) -> Int {
  (a.x - joint.x) * (b.x - joint.x) + (a.y - joint.y) * (b.y - joint.y)
}

proof fn meet_gently(a: Cut, b: Cut, joint: Point) {
  require a.has_proper_length() and b.has_proper_length() and can_share_plate(a, b)
  require a.line.layer == b.line.layer and a.ends_at(joint) and b.ends_at(joint)
  claim a.line == b.line and bends_gently(far_end(a, joint), joint, far_end(b, joint))
}

proof fn no_room_for_three(a: Point, b: Point, c: Point, joint: Point) {
  claim not (bends_gently(a, joint, b) and bends_gently(b, joint, c) and bends_gently(a, joint, c))

  // If all three bends were gentle, this square would be negative.
  prove square(a.x + b.x + c.x - 3 * joint.x, a.y + b.y + c.y - 3 * joint.y) >= 0
}

proof fn cuts_keep_the_gap(a: Cut, b: Cut, s: Int, t: Int, whole: Int) {
  require a.has_proper_length() and b.has_proper_length() and can_share_plate(a, b)
  require a.line.layer == b.line.layer and not are_joined(a, b)
  require whole > 0 and 0 <= s <= whole and 0 <= t <= whole
  claim keeps_gap(a, b, s, t, whole)

  // First, the point on a is far from each end of b.
  (far, sag) = (clearance * clearance, longest_cut * longest_cut / 4)
  stays_far(
    a.from.x - b.from.x,
    a.from.y - b.from.y,
    a.to.x - b.from.x,
    a.to.y - b.from.y,
    s,
    whole,
    far,
    sag,
  )
  stays_far(
    a.from.x - b.to.x,
    a.from.y - b.to.y,
    a.to.x - b.to.x,
    a.to.y - b.to.y,
    s,
    whole,
    far,
    sag,
  )

  // So, seen from that point, all of b is far away.
  (x, y) = (along(a.from.x, a.to.x, s, whole), along(a.from.y, a.to.y, s, whole))
  stays_far(
    x - b.from.x * whole,
    y - b.from.y * whole,
    x - b.to.x * whole,
    y - b.to.y * whole,
    t,
    whole,
    (far - sag) * whole * whole,
    sag * whole * whole,
  )
  scales_down(
    x - along(b.from.x, b.to.x, t, whole),
    y - along(b.from.y, b.to.y, t, whole),
    whole,
    (far - 2 * sag) * whole * whole,
  )
}

// If both ends of a segment are far from the origin, its middle can only sag a little nearer. This
// is Stewart's theorem. `far` and `sag` are squares of distances.
proof fn stays_far(x0: Int, y0: Int, x1: Int, y1: Int, part: Int, whole: Int, far: Int, sag: Int) {
  require square(x0, y0) >= far and square(x1, y1) >= far and square(x1 - x0, y1 - y0) <= 4 * sag
  require 0 <= part <= whole
  claim square(along(x0, x1, part, whole), along(y0, y1, part, whole))
    >= (far - sag) * whole * whole

  rest = whole - part
  prove square(along(x0, x1, part, whole), along(y0, y1, part, whole))
    == whole * rest * square(x0, y0)
      + whole * part * square(x1, y1)
      - part * rest * square(x1 - x0, y1 - y0)

  // The first two terms are large since the ends are far, and the third is greatest halfway along.
  prove whole * rest * square(x0, y0) >= whole * rest * far
  prove whole * part * square(x1, y1) >= whole * part * far
  prove 4 * part * rest <= whole * whole
}

proof fn scales_down(x: Int, y: Int, scale: Int, far: Int) {
  require scale > 0 and square(scale * x, scale * y) >= far * scale * scale
  claim square(x, y) >= far
}
