// The engraver turns a design into lines on the plate. This file has her state, its rules, and what
// she does in each step. Each of her jobs has a part of its own, in engraver/.
import shading { Vec2 }
import ./border
import ./burin { Burin, going_on_from, has_room_at, setting_out }
import ./cut { Cut, Swell }
import ./design { Design }
import ./oval
import ./plate { Plate, supply }
import ./ration { Budget, Ration }
import ./review { Review }
import ./seeds { Seed, Seedbed }
import ./sowing
import ./thrift
import ./tiles { TileId, tile_count, tile_of }
import ./work { Progress }

part engraver/starting, engraver/cutting, engraver/reviewing, engraver/rationing, engraver/resuming

// `allowance` is how much of the ink she may have on the plate. `owes_ink` says that she couldn't
// afford to swell some cut, since she last checked the ration.
pub type Engraver {
  pub readonly plate: Plate = Plate(),
  pub readonly seedbed: Seedbed = Seedbed(),
  pub readonly burins: List<Burin> = [],
  pub readonly lines_started: Int = 0,
  pub readonly allowance: Int = supply,
  pub readonly ration: Ration = Ration(),
  owes_ink: Bool = false,
  review: Review,
}
  claim @review.tiles_to_measure() <= @review.tiles_to_retouch() <= tile_count
  // A new line is numbered `lines_started`, so no cut or burin has its number, even after a wipe.
  claim @lines_started >= 0 and @plate.is_numbered_below(@lines_started)
  claim every tip in @burins { 0 <= tip.line.number < @lines_started }
  // She never adds ink beyond the allowance, whether by a new cut or by swelling an old one.
  claim every method except [allow] {
    @allowance == old @allowance and @plate.pot >= min(old @plate.pot, supply - @allowance)
  }
  // Only these three change a tile's need, count a tile as reviewed, or move the review on.
  claim every method except [wipe, retouch, go_on_reviewing] {
    @seedbed.wanted == old @seedbed.wanted
      and @review.next_tile == old @review.next_tile
      and (@review.tiles_to_retouch() == old @review.tiles_to_retouch()
        or @review.tiles_to_retouch() == tile_count)
  }
  claim every method except [
    allow,
    plan_ration,
    ration_for_new_needs,
    wipe,
    go_on_reviewing,
    rule_border,
    lift_border,
  ] { @ration.keeps_every_line == old @ration.keeps_every_line }
  claim every method except [rule_border, lift_border] {
    @plate.has_border == old @plate.has_border
  }
  claim every method except [wipe, notice_change, go_on_reviewing] {
    @review.tiles_to_measure() == old @review.tiles_to_measure()
  }

// Whether the need that she goes by is the design's own, in every tile but those that she has still
// to measure.
pub spec fn Engraver.keeps_up_with(self, design: Design) -> Bool {
  every tile: TileId {
    @review.has_yet_to_measure(tile) or @seedbed.wanted[tile] == design.ink_wanted(tile)
  }
}

spec fn Engraver.knows_needs_of(self, design: Design) -> Bool {
  every tile: TileId { @seedbed.wanted[tile] == design.ink_wanted(tile) }
}

// Whether the choice between finer lines and fewer ones suits the needs, once they're all measured.
pub spec fn Engraver.is_rationed(self) -> Bool {
  @review.tiles_to_measure() > 0
    or @ration.keeps_every_line
      == (@allowance == supply or @allowance * 10 >= @seedbed.all_wanted() * 6)
}

pub fn Engraver.new(design: Design) -> Engraver {
  claim result.keeps_up_with(design) and result.is_rationed()

  var engraver = Engraver { review: Review.finished() }
  engraver.wipe(design)
  engraver
}

// If the ink is spent, the print pays for the border at once. A review could take too long.
pub fn Engraver.rule_border(edit self) {
  require not @plate.has_border and @allowance >= border.ink
  claim @plate.has_border and @is_rationed()

  while @ink_to_spend() < border.ink {
    lacking = border.ink - @ink_to_spend()
    if @ration.keeps_every_line { thrift.thin(edit @plate, lacking) } else { @reclaim(lacking) }
  }

  @plate.rule_border()
  @plan_ration()
}

// The lines that the border stopped are then mended, out to the rim.
pub fn Engraver.lift_border(edit self, design: Design) {
  claim not @plate.has_border and @is_rationed()

  @plate.lift_border()
  @plan_ration()
  sowing.sow_along_rim(@ration, edit @seedbed, design, @plate)
}

// Lifts all the cuts in a circle, but for the border's.
pub fn Engraver.burnish(edit self, center: Vec2, radius: F32) {
  for tile in oval.tiles_around(center, radius) {
    @plate.lift_where(tile, made => (oval.place_of(made.from) - center).length() < radius)
  }
}

// Returns all the ink but the border's to the pot, and waits to be told where to begin again.
pub fn Engraver.wipe(edit self, design: Design) {
  claim @burins.is_empty() and @seedbed.waiting.is_empty()
  claim @plate.is_numbered_below(0) and (@plate.has_border or @plate.pot == supply)
  claim every tile: TileId { @seedbed.wanted[tile] == design.ink_wanted(tile) }
  claim @is_rationed()

  @plate.wipe()
  for tile in 0..tile_count { @seedbed.want(tile, design.ink_wanted(tile)) }
  @seedbed.clear()
  @burins.clear()
  @lines_started = 0
  @review.skip_measuring()
  @ration = Ration()
  @plan_ration()
}

pub fn Engraver.step(edit self, design: Design, now: Int) {
  proved require @keeps_up_with(design)

  // A print that keeps every line gets back under its allowance as the review thins them.
  if @ink_to_spend() < 0 and not @ration.keeps_every_line {
    @reclaim(min(-@ink_to_spend(), most_reclaimed_at_once))
  }

  @start_lines(design)

  // The first strokes sow no seeds close by, so those are made up afterward.
  if @is_sketching() { @review.restart() }
  @drive_burins(design, now)
  if @is_running_dry() { @reclaim(@allowance * percent_reclaimed_when_dry / 100) }
  @wind_up_review(design)
}

pub fn Engraver.is_at_rest(self) -> Bool { @is_idle() and @review.phase == :done }

fn Engraver.is_idle(self) -> Bool {
  @burins.is_empty()
    and @review.tiles_to_retouch() == 0
    and (@seedbed.waiting.is_empty() or not @has_ink_to_spare())
}

pub fn Engraver.has_nothing_to_grow_from(self) -> Bool {
  @burins.is_empty()
    and @seedbed.waiting.is_empty()
    and @plate.tiles.all(tile => tile.cuts.all(made => border.owns(made)))
}
