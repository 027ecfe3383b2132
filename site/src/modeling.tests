fn flat() -> Relief { Relief.of(_ => Clay {}) }

test "a slab fills its outline, and not the notch in it" {
  var clay = flat()
  slab(edit clay, "100,100 100,500 500,500 500,400 200,400 200,100", (_, _, _) => Clay {
    height: 9,
  })

  expect clay.at(vec2(130, 300)).height == 9 and clay.at(vec2(400, 470)).height == 9
  expect clay.at(vec2(400, 200)).height == 0
}

test "a ridge is tallest halfway along, and leaves the clay beside it alone" {
  var clay = flat()
  ridge(edit clay, "100,300 200,300 300,300", 30, Clay { height: 10 })
  expect clay.at(vec2(200, 300)).height > 9.5 and clay.at(vec2(100, 300)).height < 6
  expect clay.at(vec2(200, 340)).height == 0
}

test "a ball stands as high as its radius" {
  var clay = flat()
  ball(edit clay, vec2(300, 300), 50)
  expect (clay.at(vec2(300, 300)).height - 50).abs() < 0.1
  expect (clay.at(vec2(330, 300)).height - 40).abs() < 0.2
}
