import ./modeling
import ./relief { Clay }

fn width_on_flat_ground(layer: Layer, stain: F32) -> Width? {
  design = Design(Relief.of(_ => Clay { stain }), oval.center)
  level = design.field_at(:clay, layer, oval.center).nearest_level()
  design.width_at(layer, level, try design.settle(layer, level, oval.center))
}

test "lines swell with the darkness" {
  expect width_on_flat_ground(:main, 0) == 0
  expect width_on_flat_ground(:main, 0.2) == 13
  expect width_on_flat_ground(:main, 0.5) == 33
}

test "the crossing layer keeps to the deepest shade" {
  expect width_on_flat_ground(:crossing, 0.5) is none
  expect width_on_flat_ground(:crossing, 0.8) == 25
}

test "a line bows over a hill" {
  var clay = Relief.of(_ => Clay {})
  level = Design(clay, oval.center).field_at(:clay, :main, oval.center).nearest_level()
  modeling.mound(edit clay, oval.center, 300, 80)
  design = Design(clay, oval.center)
  expect design.settle(:main, level, oval.center) is some(at) and 30 < at.y - oval.center.y < 45
}

// A tile is 24 units square and a cut is 54 grains long, so solid ink would be 5,461 of it.
test "a tile wants ink in proportion to its darkness, and none outside the oval" {
  (stain, wanted) = each((F32(0), 0), (F32(0.25), 1092), (F32(0.5), 2184), (F32(1), 7200))
  design = Design(Relief.of(_ => Clay { stain }), oval.center)
  expect design.ink_wanted(tiles.tile_of(oval.point_at(oval.center))) == wanted
  expect design.ink_wanted(0) == 0
}
