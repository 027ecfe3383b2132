import ./modeling
import ./relief { Clay }

fn width_on_flat_ground(layer: Layer, stain: F32) -> Width? {
  design = Design { relief: Relief.of(_ => Clay { stain }), lamp: oval.center }
  level = design.field_at(layer, oval.center).nearest_level()
  design.width_at(layer, level, try design.settle(layer, level, oval.center))
}

test "lines swell with the darkness" {
  expect width_on_flat_ground(:main, 0) == 0
  expect width_on_flat_ground(:main, 0.2) == 15
  expect width_on_flat_ground(:main, 0.5) == 37
}

test "the crossing layer keeps to the deepest shade" {
  expect width_on_flat_ground(:crossing, 0.5) is none
  expect width_on_flat_ground(:crossing, 0.8) == 28
}

test "a line bows over a hill" {
  var design = Design { relief: Relief.of(_ => Clay {}), lamp: oval.center }
  level = design.field_at(:main, oval.center).nearest_level()
  modeling.mound(edit design.relief, oval.center, 300, 80)
  expect design.settle(:main, level, oval.center) is some(at) and 30 < at.y - oval.center.y < 45
}
