// The engraver starts lines at seeds, and drives their burins across the plate. She also goes
// over the plate after the design has changed, and retouches what no longer matches it.
import shading { Vec2 }
import ./border
import ./burin { Burin, going_on_from, has_room_at, setting_out }
import ./cut { Cut, Swell }
import ./design { Design }
import ./oval
import ./plate { Plate, supply }
import ./ration { Ration }
import ./review { Review }
import ./seeds { Seed, Seedbed }
import ./sowing
import ./thrift
import ./tiles { TileId, tile_count, tile_of }
import ./work { Progress }

const first_strokes = 20
const cuts_retraced_in_a_step = 4
const cuts_between_sowings = 5
const most_seeds_tried_in_a_step = 40

// The first strokes are cut a few at a time, and more burins join in as the plate fills.
const first_burins = 3
const lines_for_another_burin = 2
const most_burins = 40

// With less than this in the pot, a new line would run dry almost at once.
const dregs = 2000

// This much is set aside for each burin at work, so that few lines are left half done.
const ink_for_a_burin = 3000

// A print with fewer lines is running dry when little more than this much of its allowance is left.
// She then takes back several times that, so as to finish the lines that she keeps.
const percent_left_when_dry = 1
const percent_reclaimed_when_dry = 4

const tiny_allowance = supply / 10
const most_reclaimed_at_once = supply / 100

// `allowance` is how much of the ink she may have on the plate. `owes_ink` says that she couldn't
// afford to swell some cut, since she last checked the ration.
pub type Engraver {
  pub readonly plate: Plate = Plate(),
  pub readonly seedbed: Seedbed = Seedbed(),
  pub readonly burins: List<Burin> = [],
  pub readonly lines_started: Int = 0,
  pub readonly allowance: Int = supply,
  pub readonly ration: Ration = Ration(),
  owes_ink: Bool = false,
  review: Review,
}
  claim @review.tiles_to_measure() <= @review.tiles_to_retouch() <= tile_count
  // A new line is numbered `lines_started`, so no cut or burin has its number, even after a wipe.
  claim @lines_started >= 0 and @plate.is_numbered_below(@lines_started)
  claim every tip in @burins { 0 <= tip.line.number < @lines_started }
  // She never adds ink beyond the allowance, whether by a new cut or by swelling an old one.
  claim every method except [allow] {
    @allowance == old @allowance and @plate.pot >= min(old @plate.pot, supply - @allowance)
  }
  // Only these three change a tile's need, count a tile as reviewed, or move the review on.
  claim every method except [wipe, retouch, go_on_reviewing] {
    @seedbed.wanted == old @seedbed.wanted and @review.is_no_further_than(old @review)
  }
  claim every method except [
    allow,
    plan_ration,
    ration_for_new_needs,
    wipe,
    go_on_reviewing,
    rule_border,
    lift_border,
  ] { @ration.keeps_every_line == old @ration.keeps_every_line }
  claim every method except [rule_border, lift_border] {
    @plate.has_border == old @plate.has_border
  }
  claim every method except [wipe, notice_change, go_on_reviewing] {
    @review.tiles_to_measure() == old @review.tiles_to_measure()
  }

// Whether the need that she goes by is the design's own, in every tile but those that she has still
// to measure.
pub spec fn Engraver.keeps_up_with(self, design: Design) -> Bool {
  every tile: TileId {
    @review.has_yet_to_measure(tile) or @seedbed.wanted[tile] == design.ink_wanted(tile)
  }
}

spec fn Engraver.knows_needs_of(self, design: Design) -> Bool {
  every tile: TileId { @seedbed.wanted[tile] == design.ink_wanted(tile) }
}

// Whether the choice between finer lines and fewer ones suits the needs, once they're all measured.
pub spec fn Engraver.is_rationed(self) -> Bool {
  @review.tiles_to_measure() > 0
    or @ration.keeps_every_line
      == (@allowance == supply or @allowance * 10 >= @seedbed.all_wanted() * 6)
}

pub fn Engraver.new(design: Design) -> Engraver {
  claim result.keeps_up_with(design) and result.is_rationed()

  var engraver = Engraver { review: Review.finished() }
  engraver.wipe(design)
  engraver
}

pub fn Engraver.progress(self) -> Progress {
  claim @plate.holds(result.cuts) and result.lines_started == @lines_started
  claim result.has_border() == @plate.has_border

  Progress {
    cuts: @plate.tiles.map(tile => tile.cuts),
    tips: @burins.filter_map(tip => tip.last_cut(@plate)),
    seeds: @seedbed.waiting,
    lines_started: @lines_started,
    ration: @ration,
    is_at_rest: @is_at_rest(),
  }
}

// An engraver who takes up saved work on an old plate, or none if that work breaks a rule.
pub fn Engraver.resuming(
  saved: Progress,
  allowance: Int,
  design: Design,
  old_plate: Plate,
) -> Engraver? {
  claim if result is some(engraver) {
    engraver.plate.holds(saved.cuts)
      and engraver.plate.is_later_than(old_plate)
      and engraver.lines_started == saved.lines_started
      and engraver.allowance == allowance
      and engraver.plate.has_border == saved.has_border()
  }

  // A file has no say in which seed is the neediest.
  claim if result is some(engraver) { engraver.knows_needs_of(design) and engraver.is_rationed() }

  // Nor can it start a line. Its burins only go on from the ends of lines that are on the plate.
  claim if result is some(engraver) {
    every last in saved.tips { engraver.plate.tiles[tile_of(last.from)].cuts.has(last) }
      and every tip in engraver.burins {
        any last in saved.tips { tip.line == last.line and tip.at == last.to }
      }
  }

  plate = try old_plate.recut(saved.cuts)
  lines_started = saved.lines_started
  if lines_started < 0
      or not plate.tiles.all(tile => tile.cuts.all(made => is_known(made, plate, lines_started)))
      or not saved.tips.all(last => plate.has(last) and not plate.is_fixed(last)) {
    return none
  }

  prove if plate.has_border { plate.has(border.cut_at(0)) }
  var seedbed = Seedbed()
  for tile in 0..tile_count { seedbed.want(tile, design.ink_wanted(tile)) }
  for seed in saved.seeds { seedbed.sow(seed) }
  var burins = List<Burin>()
  for last in saved.tips { burins.push(going_on_from(last, design) else continue) }

  // A print that was saved at rest has to stay as it was. So she takes its review as finished, and
  // doesn't even survey it for bare ground. For any other she plans afresh, which starts a review.
  var engraver = Engraver {
    plate,
    seedbed,
    burins,
    lines_started,
    allowance,
    ration: saved.ration,
    review: Review.finished(),
  }

  if not (saved.is_at_rest and engraver.can_stay_at_rest()) { engraver.plan_ration() }
  engraver
}

// Whether a cut is of a line that has been started, or of a border that's whole.
fn is_known(made: Cut, plate: Plate, lines_started: Int) -> Bool {
  0 <= made.line.number < lines_started or (plate.has_border and border.has(made))
}

fn Engraver.can_stay_at_rest(self) -> Bool {
  @is_idle()
    and @ink_to_spend() >= 0
    and @ration.keeps_every_line == ration.affords_every_line(@allowance, @seedbed.all_wanted())
}

pub fn Engraver.allow(edit self, ink: Int) {
  if ink == @allowance { return }
  @ration.plan(ink, @seedbed.all_wanted(), @plate.border_ink())
  @allowance = ink
  @follow_ration()
}

fn Engraver.plan_ration(edit self) {
  claim @is_rationed()
  claim every tip in @burins {
    any other in old @burins { tip.line == other.line and tip.at == other.at }
  }

  @ration.plan(@allowance, @seedbed.all_wanted(), @plate.border_ink())
  @follow_ration()
}

// The contours that get no line lose their seeds and their burins.
fn Engraver.follow_ration(edit self) {
  @seedbed.weed(@ration)
  @burins.retain(tip => @ration.admits(tip.line.layer, tip.line.level))
  @review.restart()
}

// When she has done all that she can, the plate shows whether the ration was too large or small.
fn Engraver.check_ration(edit self) {
  proved require @review.phase == :check_ration

  @review.finish()
  if @has_nothing_to_grow_from() { return }
  before = copy @ration
  if not @has_ink_to_spare() {
    @ration.lighten()
  } else if not @owes_ink {
    @ration.use_up(@plate.ink(), @allowance, @reserve(2 * dregs), @plate.border_ink())
    @ration.top_up(@ink_to_spend(), @seedbed.all_wanted())
  }

  if @owes_ink or @ration != before { @review.restart() }
  @owes_ink = false
}

// Makes this the only seed that's waiting, so that the next line starts there, and then puts the
// others back. If the ink is spent, some contours are given up first, along with their seeds.
pub fn Engraver.begin_at(edit self, seed: Seed, design: Design) {
  spec number = old @lines_started
  claim if (old self).has_ink_to_spare() {
    @seedbed == old @seedbed
  } else {
    every other in old @seedbed.waiting {
      @seedbed.waiting.has(other) or not @ration.admits(other.layer, other.level)
    }
  }

  claim every tip in @burins { tip.line.number < number or tip.starts(seed, number) }
  claim (@lines_started > number) == (setting_out(seed, number, design, @plate).size > 0)

  @ration.favor(seed.level)
  if not @has_ink_to_spare() { @reclaim(most_reclaimed_at_once) }
  others = copy @seedbed
  @seedbed.clear()
  @seedbed.sow(seed)
  @start_line(design)
  @seedbed = others
  @review.restart()
}

// If the ink is spent, the print pays for the border at once. A review could take too long.
pub fn Engraver.rule_border(edit self) {
  require not @plate.has_border and @allowance >= border.ink
  claim @plate.has_border and @is_rationed()

  while @ink_to_spend() < border.ink {
    lacking = border.ink - @ink_to_spend()
    if @ration.keeps_every_line { thrift.thin(edit @plate, lacking) } else { @reclaim(lacking) }
  }

  @plate.rule_border()
  @plan_ration()
}

// The lines that the border stopped are then mended, out to the rim.
pub fn Engraver.lift_border(edit self, design: Design) {
  claim not @plate.has_border and @is_rationed()

  @plate.lift_border()
  @plan_ration()
  sowing.sow_along_rim(@ration, edit @seedbed, design, @plate)
}

// Lifts all the cuts in a circle, but for the border's.
pub fn Engraver.burnish(edit self, center: Vec2, radius: F32) {
  for tile in oval.tiles_around(center, radius) {
    @plate.lift_where(tile, made => (oval.place_of(made.from) - center).length() < radius)
  }
}

// Returns all the ink but the border's to the pot, and waits to be told where to begin again.
pub fn Engraver.wipe(edit self, design: Design) {
  claim @burins.is_empty() and @seedbed.waiting.is_empty()
  claim @plate.is_numbered_below(0) and (@plate.has_border or @plate.pot == supply)
  claim every tile: TileId { @seedbed.wanted[tile] == design.ink_wanted(tile) }
  claim @is_rationed()

  @plate.wipe()
  for tile in 0..tile_count { @seedbed.want(tile, design.ink_wanted(tile)) }
  @seedbed.clear()
  @burins.clear()
  @lines_started = 0
  @review.skip_measuring()
  @ration = Ration()
  @plan_ration()
}

pub fn Engraver.step(edit self, design: Design, now: Int) {
  proved require @keeps_up_with(design)

  // A print that keeps every line gets back under its allowance as the review thins them.
  if @ink_to_spend() < 0 and not @ration.keeps_every_line {
    @reclaim(min(-@ink_to_spend(), most_reclaimed_at_once))
  }

  @start_lines(design)

  // The first strokes sow no seeds close by, so those are made up afterward.
  if @is_sketching() { @review.restart() }
  for index in reverse 0..@burins.size {
    if not @advance(index, design, now) { _ = @burins.swap_remove(index) }
  }

  if @is_running_dry() { @reclaim(@allowance * percent_reclaimed_when_dry / 100) }
  @wind_up_review(design)
}

// Starts as many lines as she has burins and ink for.
fn Engraver.start_lines(edit self, design: Design) {
  proved require @keeps_up_with(design)

  // After a change, nobody can tell which seed is the neediest until every tile has been measured.
  if @review.tiles_to_measure() > 0 { return }
  hands = min(first_burins + @lines_started / lines_for_another_burin, most_burins)
  for _ in 0..most_seeds_tried_in_a_step {
    if @burins.size < hands
        and @ink_to_spend() >= @reserve(dregs + @burins.size * ink_for_a_burin) {
      @start_line(design)
    }
  }
}

// The review's last two phases each wait until she's idle. If the survey sows nothing, she still
// is, so both are done in the same step.
fn Engraver.wind_up_review(edit self, design: Design) {
  if @review.phase == :survey and @is_idle() { @survey(design) }
  if @review.phase == :check_ration and @is_idle() { @check_ration() }
}

// When the lines have spread as far as they can, she sows whatever ground they haven't reached.
fn Engraver.survey(edit self, design: Design) {
  proved require @review.phase == :survey

  @review.pass_survey()
  if @has_nothing_to_grow_from() { return }
  sowing.sow_bare_ground(@ration, edit @seedbed, design, @plate)
}

// If she went on until the ink was spent, the lines not yet cut would be missing in patches.
fn Engraver.is_running_dry(self) -> Bool {
  not @ration.keeps_every_line
    and not @ration.is_topping_up
    and @ration.can_cut_back()
    and @ink_to_spend() < dregs + @allowance * percent_left_when_dry / 100
}

// Tells her that the clay or the lamp has changed.
pub fn Engraver.notice_change(edit self) { @review.start_measuring() }

// Measures and retouches the next few tiles that the review has left.
pub fn Engraver.go_on_reviewing(edit self, most_tiles: Int, design: Design) {
  claim if (old self).keeps_up_with(design) { @keeps_up_with(design) }
  claim if (old self).keeps_up_with(design) and (old self).is_rationed() { @is_rationed() }

  is_measuring = @review.tiles_to_measure() > 0
  for _ in 0..min(most_tiles, @review.tiles_to_retouch()) {
    @retouch(@review.next_tile, design)
    @review.pass_tile()
  }

  if is_measuring { @ration_for_new_needs(design) }
}

// Plans the ration by the needs that have been measured so far. Once that's all of them, lines have
// to start again at once. A plan guesses low, and may admit only contours that are cut already, so
// she then admits more until some seed has room.
fn Engraver.ration_for_new_needs(edit self, design: Design) {
  claim @is_rationed()

  @plan_ration()
  if @review.tiles_to_measure() > 0 or not @is_free_to_grow() { return }
  while @ration.can_top_up()
      and not @seedbed.waiting.any(seed => has_room_at(seed, design, @plate)) {
    @ration.top_up(@ink_to_spend(), @seedbed.all_wanted())
    @sow_from_every_tile(design)
  }
}

// Whether she has ink to spare and something to grow from, but no line under way.
fn Engraver.is_free_to_grow(self) -> Bool {
  @has_ink_to_spare() and @burins.is_empty() and not @has_nothing_to_grow_from()
}

fn Engraver.sow_from_every_tile(edit self, design: Design) {
  for tile in 0..tile_count {
    parent =
      copy @plate.tiles[tile].cuts.first_where(made => not @plate.is_fixed(made)) else continue
    @sow_beside(parent, design)
  }
}

// Swells or thins a tile's cuts to suit the design, lifts those that have no place in it, and sows
// seeds wherever that has left room.
pub fn Engraver.retouch(edit self, tile: TileId, design: Design) {
  claim @seedbed.wanted[tile] == design.ink_wanted(tile)
  claim every other: TileId {
    other == tile or @seedbed.wanted[other] == old @seedbed.wanted[other]
  }

  claim @review.is_no_further_than(old @review)

  @seedbed.want(tile, design.ink_wanted(tile))

  // If she's over the allowance already, `step` is taking ink back, and will have her come again.
  // If the print keeps every line, she makes them all lighter instead.
  spare = @ink_to_spend()
  if not @ration.keeps_every_line
      and 0 <= spare < most_reclaimed_at_once
      and spare < @cost_of_retouching(tile, design) {
    @reclaim(most_reclaimed_at_once)
  }

  for index in reverse 0..@plate.tiles[tile].cuts.size {
    made = @plate.tiles[tile].cuts[index]
    if @plate.is_fixed(made) { continue }
    if index % (2 * cuts_between_sowings) == 0 { @sow_beside(made, design) }
    match @swell_for(made, design) {
      some(wanted) => if not @can_spend(wanted.ink() - made.swell.ink()) {
        @owes_ink = true
      } else if wanted != made.swell {
        @plate.reswell(tile, index, wanted)
      }
      none => {
        @plate.lift(tile, index)
        sowing.sow_in_place_of(made, @ration, edit @seedbed, design, @plate)
      }
    }
  }
}

fn Engraver.swell_for(self, made: Cut, design: Design) -> Swell? {
  if @plate.is_fixed(made) { return made.swell }
  @ration.swell_for(made, try design.swell_for(made))
}

fn Engraver.cost_of_retouching(self, tile: TileId, design: Design) -> Int {
  @plate.tiles[tile].cuts.sum(
    made => max((@swell_for(made, design)?.ink() else 0) - made.swell.ink(), 0)
  )
}

pub fn Engraver.is_at_rest(self) -> Bool { @is_idle() and @review.phase == :done }

fn Engraver.is_idle(self) -> Bool {
  @burins.is_empty()
    and @review.tiles_to_retouch() == 0
    and (@seedbed.waiting.is_empty() or not @has_ink_to_spare())
}

pub fn Engraver.has_nothing_to_grow_from(self) -> Bool {
  @burins.is_empty()
    and @seedbed.waiting.is_empty()
    and @plate.tiles.all(tile => tile.cuts.all(made => @plate.is_fixed(made)))
}

pub fn Engraver.has_ink_to_spare(self) -> Bool { @ink_to_spend() >= @reserve(dregs) }

// A whole print on a tiny allowance is all hairlines, so she keeps less back for each of them.
// Otherwise she'd be slow to finish it, and couldn't use 97% of the allowance.
fn Engraver.reserve(self, usual: Int) -> Int {
  if @ration.keeps_every_line { min(usual, usual * @allowance / tiny_allowance) } else { usual }
}

pub fn Engraver.is_sketching(self) -> Bool { @lines_started < first_strokes and @burins.size > 0 }

fn Engraver.ink_to_spend(self) -> Int { @allowance - (supply - @plate.pot) }

fn Engraver.can_spend(self, ink: Int) -> Bool { ink <= max(@ink_to_spend(), 0) }

fn Engraver.reclaim(edit self, ink: Int) {
  thrift.reclaim(edit @plate, edit @ration, ink)
  @follow_ration()
}

// This is the only place where a line starts, as app.stet claims. A seed that has been crowded out
// is just dropped.
fn Engraver.start_line(edit self, design: Design) {
  // Seeds are only ever compared by what the clay and the lamp call for now.
  proved require @seedbed.waiting.size <= 1 or @knows_needs_of(design)
  spec waiting = old @seedbed.waiting
  spec number = old @lines_started
  spec busy = (old @burins).size
  claim if waiting.is_empty() { @burins.size == busy and @seedbed.waiting.is_empty() }

  // Just one seed is used up, and no other was missing more darkness. If it has room, its line
  // starts there, in the seed's own layer.
  claim if not waiting.is_empty() {
    any chosen in waiting {
      is_permutation(@seedbed.waiting + [chosen], waiting)
        and (old @seedbed).is_neediest(chosen, @plate)
        and identical(@burins[busy..], setting_out(chosen, number, design, @plate)[..])
        and every tip in @burins[busy..] { tip.starts(chosen, number) }
    }
  }

  claim @lines_started == if @burins.size == busy { number } else { number + 1 }
  claim identical(@burins[..busy], (old @burins)[..])
  claim @plate == old @plate and @seedbed.wanted == old @seedbed.wanted

  neediest = @seedbed.take_neediest(@plate) else return
  fresh = setting_out(neediest, @lines_started, design, @plate)
  if fresh.size > 0 { @lines_started += 1 }
  @burins.append(fresh)
}

// Makes a burin's next cut, or several if it's only retracing. Returns false if its line has ended.
fn Engraver.advance(edit self, index: Int, design: Design, now: Int) -> Bool {
  for _ in 0..cuts_retraced_in_a_step {
    next = @burins[index].next_cut(design, now) else return false
    swell = @ration.swell_for(next, next.swell)
    if swell.ink() > @ink_to_spend() {
      // The seed marks the line as unfinished.
      sowing.sow_in_place_of(next, @ration, edit @seedbed, design, @plate)
      return false
    }

    if @burins[index].make(next, swell, design, edit @plate) != :carved { return false }
    if @burins[index].is_retracing { continue }
    if @burins[index].cuts_made % cuts_between_sowings == 1 { @sow_beside(next, design) }
    break
  }

  true
}

fn Engraver.sow_beside(edit self, parent: Cut, design: Design) {
  sowing.sow_beside(parent, @is_sketching(), @ration, edit @seedbed, design, @plate)
}
