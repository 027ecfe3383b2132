// Keeping the print within its allowance. ration.stet has the sums, and this says when to do them.
part of engraver

// With less than this in the pot, a new line would run dry almost at once.
const dregs = 2000

// A print with fewer lines is running dry when little more than this much of its allowance is left.
// She then takes back several times that, so as to finish the lines that she keeps.
const percent_left_when_dry = 1
const percent_reclaimed_when_dry = 4

const tiny_allowance = supply / 10
const most_reclaimed_at_once = supply / 100

pub fn Engraver.allow(edit self, ink: Int) {
  if ink == @allowance { return }
  @ration.plan(Budget { ..@budget(), allowance: ink }, @seedbed.all_wanted())
  @allowance = ink
  @follow_ration()
}

fn Engraver.plan_ration(edit self) {
  claim @is_rationed()
  claim every tip in @burins {
    any other in old @burins { tip.line == other.line and tip.at == other.at }
  }

  @ration.plan(@budget(), @seedbed.all_wanted())
  @follow_ration()
}

// The contours that get no line lose their seeds and their burins.
fn Engraver.follow_ration(edit self) {
  @seedbed.weed(@ration)
  @burins.retain(tip => @ration.admits(tip.line.layer, tip.line.level))
  @review.restart()
}

// Plans the ration by the needs that have been measured so far. Once that's all of them, lines have
// to start again at once. A plan guesses low, and may admit only contours that are cut already, so
// she then admits more until some seed has room.
fn Engraver.ration_for_new_needs(edit self, design: Design) {
  claim @is_rationed()

  @plan_ration()
  if @review.tiles_to_measure() > 0 or not @is_free_to_grow() { return }
  while @ration.can_top_up()
      and not @seedbed.waiting.any(seed => has_room_at(seed, design, @plate)) {
    @ration.top_up(@ink_to_spend(), @seedbed.all_wanted())
    @sow_from_every_tile(design)
  }
}

// Whether she has ink to spare and something to grow from, but no line under way.
fn Engraver.is_free_to_grow(self) -> Bool {
  @has_ink_to_spare() and @burins.is_empty() and not @has_nothing_to_grow_from()
}

// When she has done all that she can, the plate shows whether the ration was too large or small.
fn Engraver.check_ration(edit self) {
  proved require @review.phase == :check_ration

  @review.finish()
  if @has_nothing_to_grow_from() { return }
  before = copy @ration
  if not @has_ink_to_spare() {
    @ration.lighten()
  } else if not @owes_ink {
    @ration.use_up(@budget(), @plate.print_ink(), @reserve(2 * dregs))
    @ration.top_up(@ink_to_spend(), @seedbed.all_wanted())
  }

  if @owes_ink or @ration != before { @review.restart() }
  @owes_ink = false
}

// If she went on until the ink was spent, the lines not yet cut would be missing in patches.
fn Engraver.is_running_dry(self) -> Bool {
  not @ration.keeps_every_line
    and not @ration.is_topping_up
    and @ration.can_cut_back()
    and @ink_to_spend() < dregs + @allowance * percent_left_when_dry / 100
}

fn Engraver.reclaim(edit self, ink: Int) {
  thrift.reclaim(edit @plate, edit @ration, ink)
  @follow_ration()
}

pub fn Engraver.has_ink_to_spare(self) -> Bool { @ink_to_spend() >= @reserve(dregs) }

// A whole print on a tiny allowance is all hairlines, so she keeps less back for each of them.
// Otherwise she'd be slow to finish it, and couldn't use 97% of the allowance.
fn Engraver.reserve(self, usual: Int) -> Int {
  if @ration.keeps_every_line { min(usual, usual * @allowance / tiny_allowance) } else { usual }
}

fn Engraver.budget(self) -> Budget {
  Budget { allowance: @allowance, border_ink: @plate.border_ink() }
}

fn Engraver.ink_to_spend(self) -> Int { @allowance - (supply - @plate.pot) }

fn Engraver.can_spend(self, ink: Int) -> Bool { ink <= max(@ink_to_spend(), 0) }
