import shading { vec2 }
import ./modeling
import ./relief { Relief }

// How dark it is along the middle of the plate, which has a tall hill at 480.
fn darkness_at(x: F32, lamp_x: F32, stain: F32 = 0) -> F32 {
  var hill = Relief.of(_ => Clay { stain })
  modeling.mound(edit hill, oval.center, 80, 130)
  at = vec2(x, 480)
  darkness(hill.cells, at, hill.at(at), toward(vec2(lamp_x, 480)))
}

test "the side of a hill that faces away from the lamp is dark" {
  expect darkness_at(415, lamp_x: 0) < 0.1 and darkness_at(545, lamp_x: 0) > 0.7
  expect darkness_at(545, lamp_x: 960) < 0.1 and darkness_at(415, lamp_x: 960) > 0.7
}

test "a hill casts a shadow on the flat ground behind it" {
  expect darkness_at(570, lamp_x: -200) > darkness_at(900, lamp_x: -200) + 0.25
}

test "stained clay is dark even in full light" {
  expect darkness_at(800, lamp_x: 480) == 0
  expect darkness_at(800, lamp_x: 480, stain: 0.5) == 0.5
}
