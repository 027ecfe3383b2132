// Helpers that measure a print. Some look like copies of the code, as `narrowest_gap` and
// `distance_outside` do. Keep those apart from it, or one slip would change both.
import shading { Vec2, direction, saturate, vec2 }
import ../cut { Cut, Layer, Point, distance_squared }
import ../design { Design }
import ../oval { place_of }
import ../plate { Plate }
import ../relief { Relief }
import ../subjects { Subject }
import ../world { World }

// This much ink is 1% of the pot.
pub const one_percent = 30_000

pub fn cuts_on(plate: Plate) -> List<Cut> { plate.tiles.flat_map(tile => tile.cuts) }

pub fn cuts_of(world: World) -> List<Cut> { cuts_on(world.engraver.plate) }

// All its cuts but the border's.
pub fn print_of(world: World) -> List<Cut> { cuts_of(world).filter(made => made.line.number >= 0) }

// The clay is too large to print when a test fails.
pub fn has_clay(world: World, clay: Relief) -> Bool { world.design.relief == clay }

pub fn has_clay_of(world: World, subject: Subject) -> Bool { has_clay(world, subject.sculpt()) }

pub fn fresh_needs(design: Design) -> List<Size> {
  List.filled_by(1600, tile => design.ink_wanted(tile))
}

pub fn has_full_darkness(world: World) -> Bool {
  print_of(world).all(made => world.design.swell_for(made) == made.swell)
}

// A line that has been cut again has its joints in new places.
pub fn has_line_along(world: World, made: Cut) -> Bool {
  world.engraver.plate.has_cut_near(
    made.from,
    other => other.line.layer == made.line.layer
      and other.line.level == made.line.level
      and distance_squared(other.from, made.from) < 80 * 80,
  )
}

// The most neighboring main lines that are missing anywhere on the flat ground. They belong on
// every fourth level, which is 5.2 units apart.
pub fn most_lines_missing(world: World) -> Int {
  var most = 0, places = 0
  for k in 0..160 * 160 {
    var at = vec2(F32(k % 160), F32(k / 160)) * 6
    if not is_flat_ground(world, at) { continue }

    // The innermost ring is a point, which no line can follow.
    if world.design.pattern == :rings and at == oval.center { continue }
    places += 1
    level = (world.design.field_at(:clay, :main, at).level / 4).round().to_int_clamped() * 4
    for missing in 0..200 {
      at = world.design.settle(:main, level + 4 * missing, at) else break
      if not is_flat_ground(world, at) or has_main_line_at(world, level + 4 * missing, at) { break }
      most = max(most, missing + 1)
    }
  }

  // Only a brush can leave too little flat ground to judge by.
  expect places > 1000 or world.design.relief != world.subject.sculpt()
  most
}

// A line still bends a little when it's close to a form. A border is 3 units in from the rim, and
// lines keep 3.25 from it.
fn is_flat_ground(world: World, at: Vec2) -> Bool {
  oval.distance(at) < (if world.settings.has_border { -10.25 } else { -4 })
    and [0, 1, 2, 3, 4, 5, 6, 7].all(
      k => world.design.relief.at(at + direction(F32(k) * 0.785) * 15).height == 0
    )
    and world.design.relief.at(at).height == 0
}

// A ring's two ends have to keep the gap from each other, which leaves a nick of up to two cuts.
fn has_main_line_at(world: World, level: Int, at: Vec2) -> Bool {
  world.engraver.plate.has_cut_near(
    oval.point_at(at),
    made => made.line.layer == :main
      and made.line.level == level
      and (place_of(made.to) - at).length() < 3.6,
  )
}

// Of the places that are at least 25% dark, those that have no main line within 12 units. It tries
// one every 3 units.
pub fn bare_shade(world: World) -> List<Vec2> {
  var is_lined = List.filled(320 * 320, false)
  for made in cuts_of(world) {
    if made.line.layer != :main or made.swell.ink() == 0 { continue }
    (x, y) = (made.from.x, made.from.y)
    for row in max(y / 48 - 4, 0)..min(y / 48 + 5, 320) {
      for column in max(x / 48 - 4, 0)..min(x / 48 + 5, 320) {
        if (column * 48 - x).pow(2) + (row * 48 - y).pow(2) <= 192 * 192 {
          is_lined[row * 320 + column] = true
        }
      }
    }
  }

  var bare = List<Vec2>()
  for k, has_line in is_lined {
    at = vec2(F32(k % 320), F32(k / 320)) * 3
    if not has_line and oval.contains(at) and world.design.darkness_at(at) >= 0.25 { bare.push(at) }
  }

  bare
}

pub fn forks(cuts: [Cut]) -> Int {
  var meetings = Map<(Layer, Point), Int>()
  for made in cuts {
    for end in [made.from, made.to] { meetings.get_or_insert((made.line.layer, end), 0) += 1 }
  }

  meetings.count((_, count) => count > 2)
}

pub fn narrowest_gap(cuts: [Cut]) -> F32 {
  from_left = cuts.sorted_by(made => made.from.x)
  var narrowest: F32 = 1000
  for k, a in from_left {
    for b in from_left[k + 1..] {
      if b.from.x > a.from.x + 150 { break }
      if (a.from.y - b.from.y).abs() > 150 { continue }
      if a.line.layer != b.line.layer or are_neighbors(a, b) { continue }
      for part in 0..=4 {
        narrowest = min(narrowest, distance_to(grains(a.from).mix(grains(a.to), F32(part) / 4), b))
      }
    }
  }

  narrowest
}

fn grains(point: Point) -> Vec2 { vec2(F32(point.x), F32(point.y)) }

fn distance_to(point: Vec2, made: Cut) -> F32 {
  (offset, span) = (point - grains(made.from), grains(made.to) - grains(made.from))
  (offset - span * saturate(offset.dot(span) / span.length_squared())).length()
}

// Only these are let off. A line has to keep the gap from the rest of itself.
fn are_neighbors(a: Cut, b: Cut) -> Bool {
  a.line == b.line and [a.from, a.to].count(end => end == b.from or end == b.to) == 1
}

// How far a place is outside the border's oval, in units. This is all but exact so close to it.
pub fn distance_outside(x: F64, y: F64) -> F64 {
  (across, down) = ((x - 480) / 397, (y - 480) / 463)
  (across * across + down * down - 1) / (2 * (across / 397).hypot(down / 463))
}
