// How a print makes do with less ink than it wants. With most of what it wants, or the whole pot,
// it has all its lines, but finer. With less, its lines have their full width, but only some
// contours get one.
import bytes { Bytes }
import ./cut { Cut, Layer, Point, Swell, Width }
import ./plate { supply }

pub const whole = 1024

type Part = Int where 1 <= it <= whole

// A print keeps every line if it's allowed this much of what it wants.
const least_percent_for_every_line = 60

// The border's ink counts toward the allowance, but is never rationed.
pub data Budget { allowance: Int, border_ink: Int }

// What the print's own lines may have, if the plate is to hold this many thousandths of the
// allowance. The border's ink comes off the top.
fn Budget.for_lines(self, thousandths: Int = 1000) -> Int {
  @allowance * thousandths / 1000 - @border_ink
}

// These are thousandths of the allowance. A lighter print leaves a little, so that there's ink to
// finish its last lines. A share is guessed low, since it's quicker to top up than to cut back.
const aim = 985
const near_enough = 975
const first_guess = 950

// Each tap puts the earlier taps' contours this many ranks further back.
const ranks_for_a_tap = 16
const most_taps_kept = whole / ranks_for_a_tap

// Flat ground has a line for every fourth rank, so this is two of them.
const least_top_up = 8

// `strength` is how much of its width each line gets, and the contours that rank below `share` get
// a line. Once those have all been cut, `is_topping_up` is set, and a few more get what ink is
// left. `tapped` has the levels of the latest taps, newest first.
pub type Ration {
  pub readonly keeps_every_line: Bool = false,
  pub readonly strength: Part = whole,
  share: Part = whole,
  pub readonly is_topping_up: Bool = false,
  tapped: List<Int> = [],
}
  // A print that gives up lines never makes the rest fainter too.
  claim @keeps_every_line or @strength == whole
  claim @tapped.size <= most_taps_kept

pub Ration is Bytes

pub fn Ration.new() -> Ration { Ration {} }

pub fn affords_every_line(allowance: Int, wanted: Int) -> Bool {
  allowance == supply or allowance * 100 >= wanted * least_percent_for_every_line
}

// This is a first guess, from what the tiles want. The plate shows later how good it was.
pub fn Ration.plan(edit self, budget: Budget, wanted: Int) {
  claim @keeps_every_line == (budget.allowance == supply or budget.allowance * 10 >= wanted * 6)
  claim if @keeps_every_line {
    every level: Int { @admits(:main, level) and @admits(:crossing, level) }
  }

  @keeps_every_line = affords_every_line(budget.allowance, wanted)
  @strength = if @keeps_every_line and budget.for_lines() < wanted {
    part(budget.for_lines(aim), wanted)
  } else {
    whole
  }

  @share = if @keeps_every_line { whole } else { part(budget.for_lines(first_guess), wanted) }
  @is_topping_up = false
}

// Admits more contours, when those so far have left some ink to spare.
pub fn Ration.top_up(edit self, spare: Int, wanted: Int) {
  if not @can_top_up() { return }
  @share = min(@share + part(spare, max(wanted, 1)) + least_top_up, whole)
  @is_topping_up = true
}

pub fn Ration.can_top_up(self) -> Bool { @share < whole }

// Gives up the contours from this rank on. The latest tap's is always kept.
pub fn Ration.cut_back(edit self, rank: Int) {
  @share = rank.clamp(1, @share)
  @is_topping_up = false
}

pub fn Ration.can_cut_back(self) -> Bool { @share > 1 }

// A tap's line isn't to be given up for others.
pub fn Ration.favor(edit self, level: Int) {
  @tapped.retain(other => other != level)
  @tapped.insert(0, level)
  @tapped.truncate(most_taps_kept)
  @is_topping_up = false
}

// Contours get ink in the order of their ranks. Crossing lines would only be stray ticks among a
// few strokes, so they come after a quarter of the main ones.
pub fn Ration.rank(self, layer: Layer, level: Int) -> Int {
  own = ruler_rank(level)
  if layer == :crossing { return (whole + 3 * own) / 4 }
  if @tapped.find(level) is some(age) { min(own, age * ranks_for_a_tap) } else { own }
}

// Flat ground has a line on every fourth level. Reversing the bits of their numbers ranks them like
// the marks on a ruler: every eighth line, then those halfway between, and so on. The levels
// between are only cut where the contours spread, and are staggered. Rank 0 is left for a tap.
fn ruler_rank(level: Int) -> Int {
  line = level.floor_mod(whole) / 4
  var reversed = 0
  for bit in 0..8 { reversed = reversed * 2 + (line >> bit) % 2 }
  max((reversed * 4 + level.floor_mod(4) * whole / 4) % whole, 1)
}

pub fn Ration.admits(self, layer: Layer, level: Int) -> Bool {
  @share == whole or @rank(layer, level) < @share
}

// The first contour that gets a line, going by `stride` from this one.
pub fn Ration.admitted_from(self, layer: Layer, level: Int, stride: Int) -> Int? {
  for k in 0..whole / 4 {
    if @admits(layer, level + k * stride) { return level + k * stride }
  }

  none
}

pub fn Ration.lighten(edit self) {
  if @keeps_every_line { @strength = max(@strength * 98 / 100, 1) }
}

// Makes a whole print darker, if it has left more of its allowance than it needed to. `print_ink`
// is what its own lines have now.
pub fn Ration.use_up(edit self, budget: Budget, print_ink: Int, margin: Int) {
  if not @keeps_every_line { return }
  at_full_strength = print_ink * whole / @strength
  if at_full_strength <= budget.for_lines() - margin {
    @strength = whole
  } else if print_ink < budget.for_lines(near_enough) {
    @strength = part(budget.for_lines(aim), at_full_strength)
  }
}

fn part(some_of: Int, all: Int) -> Part { (some_of * whole / all).clamp(1, whole) }

// How much of a tile's need can be met.
pub fn Ration.ink_for(self, wanted: Int) -> Int { wanted * @strength / whole * @share / whole }

// How wide to make a cut, when `full` is what the design calls for.
pub fn Ration.swell_for(self, made: Cut, full: Swell) -> Swell {
  claim result.from <= full.from and result.to <= full.to
  claim if @strength == whole { result == full }

  Swell { from: @width_at(made.from, full.from), to: @width_at(made.to, full.to) }
}

// Some places round up and others down, or all the lines on flat ground would lose a grain at once.
fn Ration.width_at(self, point: Point, full: Width) -> Width {
  (full * @strength + (point.x * 389 + point.y * 631) % whole) / whole
}
