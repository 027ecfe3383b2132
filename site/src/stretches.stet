// The plate keeps its cuts by tile. This joins them up again.
import ./cut { Cut, Point, Swell }

// The unbroken stretches of one layer's lines. In each, a cut runs on from the one before it.
pub fn stretches_of(cuts: [Cut]) -> List<List<Cut>> {
  meets = ends_that_meet(cuts)
  var stretches = List<List<Cut>>(), is_taken = List.filled(cuts.size, false)

  // A closed ring has no loose end to start from, so those are what's left for a second pass.
  for takes_rings in [false, true] {
    for first in 0..meets.size {
      if is_taken[first / 2] or (meets[first] is not none and not takes_rings) { continue }
      var stretch = List<Cut>(), end = first
      while not is_taken[end / 2] {
        is_taken[end / 2] = true
        is_forward = end % 2 == 0
        stretch.push(if is_forward { cuts[end / 2] } else { turned_round(cuts[end / 2]) })
        end = meets[if is_forward { end + 1 } else { end - 1 }] else break
      }

      stretches.push(stretch)
    }
  }

  stretches
}

// Cut k has the ends 2k and 2k + 1. gap.stet proves that an end meets one other at most, and that
// they're of the same line.
fn ends_that_meet(cuts: [Cut]) -> List<Int?> {
  var meets = List<Int?>(), first_at = Map<Point, Int>()
  for made in cuts {
    for point in [made.from, made.to] {
      end = meets.size
      other = first_at.get_or_insert(point, end)
      meets.push(if other == end { none } else { other })
      if other != end { meets[other] = end }
    }
  }

  meets
}

fn turned_round(made: Cut) -> Cut {
  Cut {
    ..made,
    from: made.to,
    to: made.from,
    swell: Swell { from: made.swell.to, to: made.swell.from },
  }
}
