// All that Save keeps and Open brings back. What can be worked out from the rest, such as the pot,
// each tile's need and whether Border is on, is left out, so that no file can lie about it.
import bytes { Bytes }
import shading { Vec2 }
import ./border
import ./cut { Cut }
import ./lay { Pattern }
import ./oval { place_of }
import ./ration { Ration }
import ./relief { Clay }
import ./seeds { Seed }
import ./subjects { Subject }
import ./world { Start }

// The page never comes near these. A file that went far beyond them could overflow its sums.
const greatest_height: F32 = 1000
const greatest_stain: F32 = 2
const farthest_lamp: F32 = 10_000
const greatest_level = 1_000_000
const greatest_count = 1_000_000_000_000

// `cuts` has a list for each tile, and `tips` has the last cut of each line that's still growing.
pub data Progress {
  cuts: List<List<Cut>>,
  tips: List<Cut>,
  seeds: List<Seed>,
  lines_started: Int,
  ration: Ration,
  is_at_rest: Bool,
}

pub data Work {
  subject: Subject,
  clay: List<Clay>,
  lamp: Vec2,
  pattern: Pattern,
  ink_percent: Int,
  start: Start,
  progress: Progress,
}

pub Work is Bytes

pub spec fn Progress.has_border(self) -> Bool {
  any tile in @cuts {
    any made in tile { made.line == border.line }
  }
}

// Whether its numbers are safe to work with. The bounds are loose, so it may still have clay or a
// lamp that the page couldn't have made. The plate judges the gap and the ink.
pub fn Work.is_in_range(self) -> Bool {
  if @start is :tapped(place) and not oval.contains(place) { return false }
  3 <= @ink_percent <= 100
    and @lamp.length() <= farthest_lamp
    and @clay.all(
      clay => clay.height.abs() <= greatest_height and clay.stain.abs() <= greatest_stain
    )
    and 0 <= @progress.lines_started <= greatest_count
    and @progress.seeds.all(seed => -greatest_level <= seed.level <= greatest_level)
    and @progress.cuts.all(tile => tile.all(made => is_in_range(made)))
}

fn is_in_range(made: Cut) -> Bool {
  oval.contains(place_of(made.from))
    and oval.contains(place_of(made.to))
    and -greatest_level <= made.line.level <= greatest_level
    and -greatest_count <= made.made_at <= greatest_count
}

// The step at which its newest cut was made.
pub fn Progress.last_worked_at(self) -> Int {
  var latest = 0
  for tile in @cuts {
    for made in tile { latest = max(latest, made.made_at) }
  }

  latest
}
