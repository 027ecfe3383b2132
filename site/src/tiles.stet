// The plate is divided into square tiles, so that a cut only has to be compared with those near it.
// Missing darkness is measured a tile at a time too.
import ./cut { Cut, Point, can_share_plate, clearance, distance_squared, longest_cut, plate_grains }

pub const tile_grains = 384
pub const tiles_across = plate_grains / tile_grains
pub const tile_count = tiles_across * tiles_across

pub type TileId = Int where 0 <= it < tile_count

pub fn tile_of(point: Point) -> TileId {
  claim 0 <= point.x - corner_of(result).x < tile_grains
  claim 0 <= point.y - corner_of(result).y < tile_grains

  point.y / tile_grains * tiles_across + point.x / tile_grains
}

pub fn corner_of(tile: TileId) -> Point {
  Point { x: tile % tiles_across * tile_grains, y: tile / tiles_across * tile_grains }
}

// The tiles that touch the rectangle between two corners.
pub fn tiles_between(low: Point, high: Point) -> List<TileId> {
  var found = List<TileId>()
  for row in low.y / tile_grains..=high.y / tile_grains {
    for column in low.x / tile_grains..=high.x / tile_grains {
      found.push(row * tiles_across + column)
    }
  }

  found
}

// Cuts that begin farther apart than this, across or down, can't crowd each other.
pub const reach = clearance + 2 * longest_cut

pub fn is_within_reach(a: Point, b: Point) -> Bool {
  -reach <= a.x - b.x <= reach and -reach <= a.y - b.y <= reach
}

pub proof fn far_cuts_are_clear(a: Cut, b: Cut) {
  claim if a.has_proper_length() and b.has_proper_length() {
    is_within_reach(a.from, b.from) or can_share_plate(a, b)
  }

  near_on_each_axis(a.from, a.to, longest_cut)
  near_on_each_axis(b.from, b.to, longest_cut)

  // Each of the four pairs of ends has to be clear.
  near_on_each_axis(a.from, b.from, clearance)
  near_on_each_axis(a.from, b.to, clearance)
  near_on_each_axis(a.to, b.from, clearance)
  near_on_each_axis(a.to, b.to, clearance)
}

proof fn near_on_each_axis(a: Point, b: Point, limit: Size) {
  claim if distance_squared(a, b) <= limit * limit {
    -limit <= a.x - b.x <= limit and -limit <= a.y - b.y <= limit
  }
}

// A tile is over twice as wide as the reach, so the four corners of the reach find them all.
pub fn tiles_near(point: Point) -> List<TileId> {
  claim every other: Point {
    if is_within_reach(other, point) { result.has(tile_of(other)) }
  }

  (left, right) = (max(point.x - reach, 0), min(point.x + reach, plate_grains - 1))
  (top, bottom) = (max(point.y - reach, 0), min(point.y + reach, plate_grains - 1))
  var near = List<TileId>()
  add_once(edit near, tile_of(Point { x: left, y: top }))
  add_once(edit near, tile_of(Point { x: right, y: top }))
  add_once(edit near, tile_of(Point { x: left, y: bottom }))
  add_once(edit near, tile_of(Point { x: right, y: bottom }))
  near
}

fn add_once(edit tiles: List<TileId>, tile: TileId) {
  if not tiles.has(tile) { tiles.push(tile) }
}
