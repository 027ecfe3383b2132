test "a tilted plane has the same height, slope and stain between the cells as at them" (
  x: u8,
  y: u8,
) {
  ramp = Relief.of(at => Clay { height: at.x / 2 - at.y / 4, stain: at.y / 1000 })
  place = vec2(F32(x) * 1.1 + 100, F32(y) * 1.3 + 100)
  surface = ramp.at(place)
  expect (surface.height - (place.x / 2 - place.y / 4)).abs() < 0.001
  expect (surface.slope - vec2(0.5, -0.25)).length() < 0.001
  expect (surface.stain - place.y / 1000).abs() < 0.001
}

test "places off the plate can be read and reworked" {
  var flat = Relief.of(_ => Clay { height: 7 })
  flat.rework(vec2(-900, -900), vec2(-800, -800), (_, edit clay) => { clay.stain = 1 })
  expect flat.at(vec2(5000, -5000)).height == 7
}

test "softening turns a cliff into a slope, and leaves level ground level" {
  cliff = Relief.of(at => Clay { height: if at.x > 300 { 54 } else { 0 } })
  var soft = Relief.of(_ => Clay {})
  soft.soften_from(cliff, vec2(200, 200), vec2(400, 400))
  expect (soft.at(vec2(300, 300)).height - 27).abs() < 0.01
  expect (soft.at(vec2(300, 300)).slope - vec2(4.5, 0)).length() < 0.01
  expect soft.at(vec2(350, 300)).height == 54
}
