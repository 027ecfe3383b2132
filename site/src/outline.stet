// The engraved lines as filled shapes, for a drawing program.
import math { tau }
import shading { Vec2, direction }
import ./cut { Cut }
import ./oval { grains_per_unit, place_of }
import ./stretches { stretches_of }
import ./strokes { drawn_width, widest_hairline }

// A hairline's flick is drawn in this many pieces, and so is the round end of a stretch.
const pieces = 6

const area_tolerance = 0.02
const most_fittings = 12

// This is in thousandths of a unit, since a hairline may be only a sixteenth of one wide.
pub data Corner { x: Int, y: Int }

// A place along a stretch. `across` leads from there to one edge of its ink.
data Rib { at: Vec2, across: Vec2 }

// One outline for each stretch of a layer that has any ink. Round ends add a little area, and the
// oval's rim takes a little away. That only matters if the layer is just a few stubs, and they're
// then drawn thinner or thicker, so as to show the ink that they hold.
pub fn outlines_of(cuts: [Cut]) -> List<List<Corner>> {
  inked = stretches_of(cuts).filter(stretch => stretch.any(made => made.swell.ink() > 0))
  wanted = cuts.sum(made => area_of_ink(made))
  var outlines = List<List<Corner>>(), weight: F32 = 1
  for _ in 0..most_fittings {
    outlines = inked.map(stretch => outline_of(stretch, weight))
    drawn = outlines.sum(corners => area_inside(corners))
    if (drawn - wanted).abs() <= wanted * area_tolerance { break }
    weight *= F32(wanted / drawn)
  }

  outlines
}

fn area_of_ink(made: Cut) -> F64 {
  F64(
    (place_of(made.to) - place_of(made.from)).length() * F32(made.swell.ink()) / 2 / grains_per_unit
  )
}

fn area_inside(corners: [Corner]) -> F64 {
  var twice = 0
  for k, corner in corners {
    next = corners[(k + 1) % corners.size]
    twice += (corner.x - next.x) * (corner.y + next.y)
  }

  F64(twice.abs()) / 2e6
}

// It goes along one edge, round the end, and back along the other.
fn outline_of(stretch: [Cut], weight: F32) -> List<Corner> {
  ribs = ribs_of(stretch, weight)
  var corners = List<Corner>()
  for rib in ribs { add_corner(edit corners, rib.at + rib.across) }
  add_round_end(edit corners, ribs[ribs.size - 1].at, ribs[ribs.size - 1].across)
  for rib in reverse ribs { add_corner(edit corners, rib.at - rib.across) }
  add_round_end(edit corners, ribs[0].at, ribs[0].across * -1)
  corners
}

fn ribs_of(stretch: [Cut], weight: F32) -> List<Rib> {
  var ribs = List<Rib>()
  for k, made in stretch {
    (width0, width1) = (F32(made.swell.from), F32(made.swell.to))
    has_flick = made.swell.ink() > 0 and min(width0, width1) / grains_per_unit < widest_hairline
    count = if has_flick { pieces } else { 1 }
    for piece in 0..=count {
      // While a line is being retouched, its width may jump at a joint.
      if piece == 0 and k > 0 and stretch[k - 1].swell.to == made.swell.from { continue }
      beside = if piece == 0 {
        max(k - 1, 0)
      } else if piece == count {
        min(k + 1, stretch.size - 1)
      } else {
        k
      }

      along = F32(piece) / F32(count)
      ribs.push(Rib {
        at: place_of(made.from).mix(place_of(made.to), along),
        across: miter(made, stretch[beside]) * (drawn_width(width0, width1, along) * weight / 2),
      })
    }
  }

  ribs
}

// The way across the joint of two cuts, to a place that's one unit to the side of both.
fn miter(a: Cut, b: Cut) -> Vec2 {
  (side_of_a, side_of_b) = (side_of(a), side_of(b))
  (side_of_a + side_of_b) / (1 + side_of_a.dot(side_of_b))
}

fn side_of(made: Cut) -> Vec2 {
  (place_of(made.to) - place_of(made.from)).perpendicular().normalize_or_zero()
}

fn add_round_end(edit corners: List<Corner>, center: Vec2, across: Vec2) {
  for piece in 1..pieces {
    add_corner(edit corners, center + across.rotate(direction(F32(piece) / F32(pieces) * tau / -2)))
  }
}

// As on the note, the ink stops at the oval's rim.
fn add_corner(edit corners: List<Corner>, at: Vec2) {
  inside = oval.pulled_inside(at) * 1000
  corner = Corner { x: inside.x.round().to_int_clamped(), y: inside.y.round().to_int_clamped() }
  if corners.last() != corner { corners.push(corner) }
}
