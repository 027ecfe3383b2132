// A burin is the growing tip of a line. It proposes one cut after another, and the plate decides.
import shading { Vec2 }
import ./border
import ./cut { Cut, Line, Point, Swell, Width, long_ago }
import ./design { Design, cut_length }
import ./lay { course_of }
import ./oval { place_of, point_at }
import ./plate { Outcome, Plate, crowds }
import ./seeds { Seed }
import ./tiles { tiles_near }

// A line stops if the cosine of its turn from one cut to the next would be less than this.
const sharpest_turn: F32 = 0.5

// `is_retracing` is true while it's going over an older line. Other modules can only get a burin
// from `setting_out` or `going_on_from`, and only move it by making a cut.
pub type Burin {
  pub readonly line: Line,
  pub readonly at: Point,
  heading: Vec2,
  width: Width,
  pub readonly cuts_made: Int = 0,
  pub readonly is_retracing: Bool = false,
}

// The burins that could set out from a seed, which is one each way if there's room.
pub fn setting_out(seed: Seed, number: Int, design: Design, plate: Plate) -> List<Burin> {
  claim result.size <= 2 and every burin in result { burin.starts(seed, number) }

  // A line does start if, either way, the design has a first cut that the plate would take.
  claim if not is_covered(seed, plate)
      and design.width_at(seed.layer, seed.level, place_of(seed.at)) is some(width) {
    spec along = design.field_at(course_of(seed.level), seed.layer, place_of(seed.at)).along()
    spec line = Line { number, layer: seed.layer, level: seed.level }
    every heading in [along, along * -1] {
      spec burin = Burin { line, at: seed.at, heading, width }
      if burin.next_cut(design, 0) is some(first) and plate.has_room(first) { result.size > 0 }
    }
  }

  if is_covered(seed, plate) { return [] }
  width = design.width_at(seed.layer, seed.level, place_of(seed.at)) else return []
  along = design.field_at(course_of(seed.level), seed.layer, place_of(seed.at)).along()
  line = Line { number, layer: seed.layer, level: seed.level }
  [along, along * -1]
    .map(heading => Burin { line, at: seed.at, heading, width })
    .filter(burin => burin.next_cut(design, 0) is some(first) and has_way(first, design, plate))
}

// The burin that has just made a cut, or none if its line no longer belongs there.
pub fn going_on_from(last: Cut, design: Design) -> Burin? {
  claim if result is some(burin) { burin.line == last.line and burin.at == last.to }

  Burin {
    line: last.line,
    at: last.to,
    heading: (place_of(last.to) - place_of(last.from)).normalize_or_zero(),
    width: try design.width_at(last.line.layer, last.line.level, place_of(last.to)),
  }
}

// It's none if the burin has yet to make a cut, or that has been lifted since.
pub fn Burin.last_cut(self, plate: Plate) -> Cut? {
  for tile in tiles_near(@at) {
    for made in plate.tiles[tile].cuts {
      if made.line == @line and made.to == @at { return made }
    }
  }

  none
}

// Whether a burin is about to begin the line of this number, on a seed's own spot and contour.
pub spec fn Burin.starts(self, seed: Seed, number: Int) -> Bool {
  @at == seed.at and @line == Line { number, layer: seed.layer, level: seed.level }
}

// Whether a line could start at a seed, if its turn came now.
pub fn has_room_at(seed: Seed, design: Design, plate: Plate) -> Bool {
  setting_out(seed, Int.max_value(), design, plate).size > 0
}

// Whether a line already runs through a seed.
fn is_covered(seed: Seed, plate: Plate) -> Bool {
  claim if result {
    any tile in plate.tiles {
      any other in tile.cuts {
        other.line.layer == seed.layer and other.line.level == seed.level and other.spans(seed.at)
      }
    }
  }

  plate.has_cut_near(
    seed.at,
    other => other.line.level == seed.level
      and other.line.layer == seed.layer
      and other.spans(seed.at),
  )
}

fn has_way(next: Cut, design: Design, plate: Plate) -> Bool {
  plate.is_in_bounds(next)
    and not plate.has_cut_near(
      next.from,
      other => crowds(other, next) and not gives_way(other, next, design),
    )
}

// The next cut along the contour, or none if the line should end here.
pub fn Burin.next_cut(self, design: Design, now: Int) -> Cut? {
  (layer, level, from) = (@line.layer, @line.level, place_of(@at))
  ahead = try design.settle(layer, level, from + @heading * cut_length)
  heading = (ahead - from).normalize_or_zero()
  if heading.dot(@heading) < sharpest_turn { return none }
  to = point_at(from + heading * cut_length)
  swell = Swell { from: @width, to: try design.width_at(layer, level, place_of(to)) }
  Cut { line: @line, from: @at, to, swell, made_at: now }
}

// `swell` is how wide to make the cut, which may be less than the design calls for.
pub fn Burin.make(
  edit self,
  next: Cut,
  swell: Swell,
  design: Design,
  edit plate: Plate,
) -> Outcome {
  // A burin only ever lengthens its own line, from where it stands.
  proved require next.line == @line and next.from == @at
  claim before Plate.carve(_, made) {
    made.line == next.line and made.from == next.from and made.to == next.to
  }

  claim @line == old @line and @at == if result == :carved { next.to } else { old @at }
  claim plate.pot >= old plate.pot - swell.ink()
  claim every count: Int {
    if (old plate).is_numbered_below(count) and 0 <= @line.number < count {
      plate.is_numbered_below(count)
    }
  }

  var outcome = plate.carve(Cut { ..next, swell })
  @is_retracing = outcome == :no_room
  if @is_retracing {
    clear_way(next, design, edit plate)
    outcome = plate.carve(Cut { ..next, swell, made_at: long_ago })
  }

  if outcome == :carved {
    @heading = (place_of(next.to) - place_of(next.from)).normalize_or_zero()
    (@at, @width) = (next.to, next.swell.to)
    @cuts_made += 1
  }

  outcome
}

fn clear_way(next: Cut, design: Design, edit plate: Plate) {
  for tile in tiles_near(next.from) {
    plate.lift_where(tile, other => crowds(other, next) and gives_way(other, next, design))
  }
}

// If a line stopped where it met an older one on its own contour, the gap would show as a white
// scar. So it burnishes the older one away as it goes, and likewise any cut that's out of date.
fn gives_way(other: Cut, next: Cut, design: Design) -> Bool {
  if border.owns(other) { return false }
  is_older = other.line.level == next.line.level and other.line.number < next.line.number
  is_older or design.swell_for(other) is none
}
