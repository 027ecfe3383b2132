import shading { vec2 }
import ./ration { Ration }

fn field_with_levels_every(units: F32) -> Field { Field { level: 0, gradient: vec2(0, 1 / units) } }

test "as contours draw together, the odd ones taper and then stop" {
  expect field_with_levels_every(3.8).band(1) is some(odd) and odd < 1
  expect field_with_levels_every(3.4).band(1) is none
  expect field_with_levels_every(3.4).band(-1) is none
  expect field_with_levels_every(3.4).band(-2) is some(even) and (even - 6.8).abs() < 0.01
}

test "however close the contours are, their bands cover the paper just once" (closeness: u8) {
  units = 0.2 + F32(closeness) / 38
  field = field_with_levels_every(units)
  var covered: F32 = 0
  for level in -64..64 { covered += field.band(level) else 0 }
  expect (covered / (128 * units) - 1).abs() < 0.001
}

test "an infill line tapers and is ranked as the same line on flat ground is" {
  for level in -1024..1024 {
    infill = level + infill_origin
    expect course_of(level) == :clay and course_of(infill) == :infill
    expect Layer.all.all(layer => Ration().rank(layer, infill) == Ration().rank(layer, level))
    for units in [F32(3.8), 1.3, 0.06] {
      field = field_with_levels_every(units)
      expect field.band(infill) == field.band(level)
    }
  }
}

// If this fails, the files that were saved with infill lose it at their next review.
expect infill_origin == 8192 and course_of(4096) == :clay and course_of(4097) == :infill
