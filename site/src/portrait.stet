// A woman in profile with a laurel wreath, as on an old banknote. She's built up as a sculptor
// would do it, from the large masses to the small.
import shading { Vec2, direction, mix, noise, sin, smoothstep, vec2 }
import ./modeling { ball, cover, cushion, mound, ridge, slab }
import ./relief { Clay, Relief }

const bust = """
  430,165 335,195 297,245 279,295 270,338 272,366 257,398 238,430 227,450 232,464 250,471 260,479
  257,492 251,503 257,511 265,516 258,523 258,534 271,547 270,563 268,583 282,604 312,610 355,605
  388,615 405,652 411,702 398,752 355,805 305,870 290,990 560,1060 840,990 770,835 675,752 608,692
  580,620 582,540 620,470 660,380 640,250 540,175
  """

const hair = """
  297,232 330,258 368,300 402,350 445,384 492,392 535,412 556,470 580,526
  632,505 678,442 702,350 682,240 610,158 500,120 395,132 322,178
  """

const gown = """
  640,712 590,770 500,822 400,832 338,812 280,870 255,1000 560,1070 880,1000 800,830 715,750
  """

const bun = vec2(728, 385)

pub fn sculpt() -> Relief {
  // The ground is darkest behind her face, so that the lit profile stands out.
  var clay = Relief.of(at => Clay { stain: mix(0.46, 0, smoothstep(150, 800, at.x)) })
  slab(edit clay, bust, (_, depth, _) => Clay {
    height: 14 * cushion(depth, 22) + 105 * cushion(depth, 150),
  })

  model_face(edit clay)
  model_eye(edit clay)
  model_mouth(edit clay)
  model_ear(edit clay)
  dress_hair(edit clay)
  add_wreath(edit clay)
  drape(edit clay)
  clay
}

fn model_face(edit clay: Relief) {
  mound(edit clay, vec2(375, 450), 115, 16)                                    // The cheek.
  mound(edit clay, vec2(298, 574), 46, 8)                                      // The chin.
  ridge(edit clay, "300,584 380,570 450,525 480,450", 52, Clay { height: 9 })  // The jaw.
  ridge(edit clay, "340,618 420,596 485,542 512,460", 44, Clay { height: -15, stain: 0.1 })
  ridge(edit clay, "545,500 500,640 435,765", 46, Clay { height: 9 })  // The neck's long muscle.
  mound(edit clay, vec2(272, 452), 26, 9)                              // The wing of the nose.
  ridge(edit clay, "278,432 292,450 283,468", 8, Clay { height: -2, stain: 0.2 })
  ridge(edit clay, "249,463 261,459 275,464", 8, Clay { height: -3, stain: 0.85 })
}

fn model_eye(edit clay: Relief) {
  mound(edit clay, vec2(306, 372), 52, -15)
  mound(edit clay, vec2(322, 381), 30, 10)

  // The brow.
  ridge(edit clay, "282,344 310,333 344,336 372,352", 10, Clay { height: 2, stain: 0.75 })
  ridge(edit clay, "302,366 324,359 352,372", 6, Clay { height: -1, stain: 0.4 })

  // The lashes.
  ridge(edit clay, "295,376 310,373 330,376 354,387", 8, Clay { height: 2, stain: 1 })
  ridge(edit clay, "308,396 326,396 350,388", 5, Clay { stain: 0.5 })
  ridge(edit clay, "313,375 312,384 315,394", 12, Clay { stain: 1 })  // The iris.
}

fn model_mouth(edit clay: Relief) {
  ridge(edit clay, "255,502 272,507 298,517", 12, Clay { height: 3, stain: 0.4 })
  ridge(edit clay, "261,529 274,528 294,521", 13, Clay { height: 5, stain: 0.25 })
  ridge(edit clay, "261,515 282,518 305,516", 6, Clay { height: -3, stain: 0.8 })
  mound(edit clay, vec2(306, 517), 24, -4)
}

fn model_ear(edit clay: Relief) {
  ridge(edit clay, "492,392 522,384 534,420 518,455 498,472", 15, Clay { height: 12 })
  ridge(edit clay, "506,405 503,428 498,446", 17, Clay { height: -8, stain: 0.45 })
  mound(edit clay, vec2(499, 466), 20, 9)
  ball(edit clay, vec2(499, 500), 18)
}

fn dress_hair(edit clay: Relief) {
  slab(edit clay, hair, (at, depth, skull) => {
    // Her hair is combed toward the bun, in waves.
    away = at - bun - vec2(30, 0)
    across =
      away.y.atan2(-away.x) * 62 + sin(away.length() / 24) * 2.2 + away.length() * away.y / -7000
    locks(across, at, max(skull.height, 92 * cushion(depth, 80)) + 5)
  })

  clay.rework(bun - 95, bun + 95, (at, edit under) => {
    away = at - bun
    depth = 92 - away.length()
    twist = away.y.atan2(away.x) * 4 + away.length() / 5
    cover(edit under, locks(twist, at, max(under.height, 6 + 90 * cushion(depth, 92))), depth)
  })
}

// `across` goes up by a full turn from one lock of hair to the next.
fn locks(across: F32, at: Vec2, height: F32) -> Clay {
  parting = (0.5 + 0.5 * sin(across + noise(at / 60) * 2.5)).powi(2)
  Clay { height: height - 4 * parting, stain: 0.32 + 0.5 * parting }
}

fn add_wreath(edit clay: Relief) {
  for k in 0..7 {
    turn = -1.5 + F32(k) * 0.175
    stem = vec2(375, 480) + direction(turn) * 282
    add_leaf(edit clay, stem, turn - 1.57 + 0.52)
    add_leaf(edit clay, stem, turn - 1.57 - 0.52)
  }
}

fn add_leaf(edit clay: Relief, stem: Vec2, angle: F32) {
  middle = stem + direction(angle) * 42
  clay.rework(middle - 45, middle + 45, (at, edit under) => {
    local = (at - middle).rotate(direction(-angle))
    depth = 19 * (1 - (local.x / 44).powi(2)) - local.y.abs()
    stain = max(smoothstep(7, 3, depth) * 0.9, smoothstep(3, 0, local.y.abs()) * 0.3)
    cover(edit under, Clay { height: under.height + depth * 0.35, stain }, depth)
  })
}

fn drape(edit clay: Relief) {
  for k in 0..9 {
    along = F32(k) / 8
    ball(edit clay, vec2(mix(417, 592, along), mix(728, 662, along) + sin(along * 3.14) * 20), 13)
  }

  slab(edit clay, gown, (at, depth, body) => {
    fold = sin(((at - vec2(410, 520)) * vec2(0.85, 1)).length() / 7 + noise(at / 110) * 5)
    Clay { height: max(body.height, 50 * cushion(depth, 60)) + 8 + fold * 6, stain: 0.22 }
  })
}
