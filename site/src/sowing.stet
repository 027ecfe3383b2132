// Lines sow the seeds of other lines beside themselves. Ground that they miss is sown at the end.
import shading { Vec2, direction }
import ./border
import ./burin
import ./cut { Cut, Layer, Point, plate_grains }
import ./design { Design }
import ./lay { Course, course_of }
import ./oval { place_of, point_at }
import ./plate { Plate }
import ./ration { Ration }
import ./seeds { Seed, Seedbed }
import ./tiles { tile_of }

// How many lines away the seeds fall. The first strokes throw theirs far, so that they sketch the
// whole form before later ones fill it in.
const far_throws = [6, -6, 21, -21]
const near_throws = [1, -1, 9, -9]

const places_tried = 1000
const golden_angle: F32 = 2.4

// Bare ground is sought in squares this wide. That's 8 units, so any place in a square that has a
// cut is within 12 of it.
const square_grains = 128
const squares_across = plate_grains / square_grains

// The nearest contour may be crowded out by a steep edge, or run outside the oval. So this looks
// ever farther from a tap, for a seed whose line can start.
pub fn seed_for_tap(place: Vec2, reach: F32, design: Design, plate: Plate) -> Seed? {
  for k in 0..places_tried {
    // The places spiral outward as a sunflower's seeds do, so they cover the circle evenly.
    distance = reach * (F32(k) / F32(places_tried)).sqrt()
    guess = place + direction(F32(k) * golden_angle) * distance
    seed = design.seed_near(guess) else continue
    if burin.has_room_at(seed, design, plate) { return seed }
  }

  none
}

pub fn sow_beside(
  parent: Cut,
  is_sketching: Bool,
  ration: Ration,
  edit seedbed: Seedbed,
  design: Design,
  plate: Plate,
) {
  (layer, at) = (parent.line.layer, place_of(parent.from))
  stride = design.field_at(course_of(parent.line.level), layer, at).stride()
  throws = if is_sketching { far_throws } else { near_throws }
  for throw in throws {
    // A seed that would fall on a contour with no line goes on to the next that has one.
    onward = if throw > 0 { stride } else { -stride }
    level = ration.admitted_from(layer, parent.line.level + throw * stride, onward) else continue
    sow_near(at, layer, level, edit seedbed, design, plate)
  }

  // The crossing layer waits until the main one has done a good part of the work.
  tile = tile_of(parent.from)
  if layer == :main and plate.tiles[tile].ink * 5 >= ration.ink_for(seedbed.wanted[tile]) * 2 {
    field = design.field_at(:clay, :crossing, at)
    level = ration.admitted_from(:crossing, field.nearest_level(), field.stride()) else return
    sow_near(at, :crossing, level, edit seedbed, design, plate)
  }
}

// Sows a seed from which a line can mend the hole that a lifted cut has left.
pub fn sow_in_place_of(
  lifted: Cut,
  ration: Ration,
  edit seedbed: Seedbed,
  design: Design,
  plate: Plate,
) {
  if not ration.admits(lifted.line.layer, lifted.line.level) { return }
  middle = place_of(lifted.from).mix(place_of(lifted.to), 0.5)
  sow_near(middle, lifted.line.layer, lifted.line.level, edit seedbed, design, plate)
}

// Sows a seed just beyond the end of each line that stops a little short of the rim.
pub fn sow_along_rim(ration: Ration, edit seedbed: Seedbed, design: Design, plate: Plate) {
  for tile in plate.tiles {
    for made in tile.cuts {
      (layer, level) = (made.line.layer, made.line.level)
      if not ration.admits(layer, level) { continue }
      (from, to) = (place_of(made.from), place_of(made.to))
      for beyond in [from.mix(to, 2), to.mix(from, 2)] {
        if oval.distance(beyond) < -border.reach { continue }
        at = design.settle(layer, level, beyond) else continue
        seed = Seed { at: point_at(at), layer, level }

        // The tile may still have a seed for this contour, which the line has run through since.
        if burin.has_room_at(seed, design, plate) { seedbed.resow(seed) }
      }
    }
  }
}

// Sows each square where a layer has no cut, if a line could start there. Thrown seeds can't get
// over a slope on which the contours turn back, and the clay's lines never sow the infill.
pub fn sow_bare_ground(ration: Ration, edit seedbed: Seedbed, design: Design, plate: Plate) {
  for layer in Layer.all {
    for middle in bare_squares(layer, plate) {
      // A tie between seeds goes by their order, so sowing the infill first would change the print.
      for course in [Course.clay, Course.infill] {
        level = design.field_at(course, layer, middle).nearest_level()
        if ration.admits(layer, level) {
          sow_near(middle, layer, level, edit seedbed, design, plate)
        }
      }
    }
  }
}

// The middles of the squares in or near the oval where no cut of a layer begins.
fn bare_squares(layer: Layer, plate: Plate) -> List<Vec2> {
  var has_cut = List.filled(squares_across * squares_across, false)
  for tile in plate.tiles {
    for made in tile.cuts {
      square = made.from.y / square_grains * squares_across + made.from.x / square_grains
      if made.line.layer == layer { has_cut[square] = true }
    }
  }

  var middles = List<Vec2>()
  for square in 0..has_cut.size {
    middle = place_of(Point {
      x: square % squares_across * square_grains + square_grains / 2,
      y: square / squares_across * square_grains + square_grains / 2,
    })

    if not has_cut[square] and oval.distance(middle) < 4 { middles.push(middle) }
  }

  middles
}

fn sow_near(
  guess: Vec2,
  layer: Layer,
  level: Int,
  edit seedbed: Seedbed,
  design: Design,
  plate: Plate,
) {
  at = design.settle(layer, level, guess) else return
  seed = Seed { at: point_at(at), layer, level }
  if seedbed.has_like(seed) { return }
  if burin.has_room_at(seed, design, plate) { seedbed.sow(seed) }
}
