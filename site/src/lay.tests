import shading { vec2 }

fn field_with_levels_every(units: F32) -> Field { Field { level: 0, gradient: vec2(0, 1 / units) } }

test "as contours draw together, the odd ones taper and then stop" {
  expect field_with_levels_every(3.8).band(1) is some(odd) and odd < 1
  expect field_with_levels_every(3.4).band(1) is none
  expect field_with_levels_every(3.4).band(-1) is none
  expect field_with_levels_every(3.4).band(-2) is some(even) and (even - 6.8).abs() < 0.01
}

test "however close the contours are, their bands cover the paper just once" (closeness: u8) {
  units = 0.2 + F32(closeness) / 38
  field = field_with_levels_every(units)
  var covered: F32 = 0
  for level in -64..64 { covered += field.band(level) else 0 }
  expect (covered / (128 * units) - 1).abs() < 0.001
}
