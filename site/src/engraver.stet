// The engraver starts lines at seeds, and drives their burins across the plate.
import ./burin { Burin, setting_out }
import ./design { Design }
import ./plate { Plate }
import ./seeds { Seed, Seedbed }
import ./sowing { sow_beside }
import ./tiles { tile_count }

const cuts_between_sowings = 5
const most_burins = 36
const most_seeds_tried_in_a_step = 40

// With less than this in the pot, a new line would run dry almost at once.
pub const dregs = 2000

pub type Engraver {
  pub readonly plate: Plate = Plate(),
  pub readonly seedbed: Seedbed = Seedbed(),
  pub readonly burins: List<Burin> = [],
  pub readonly lines_started: Int = 0,
}

pub fn Engraver.new(design: Design) -> Engraver {
  var engraver = Engraver {}
  for tile in 0..tile_count { engraver.seedbed.want(tile, design.ink_wanted(tile)) }
  engraver
}

// Makes this the only seed that's waiting, so that the next line starts there.
pub fn Engraver.begin_at(edit self, seed: Seed, design: Design) {
  @seedbed.clear()
  @seedbed.sow(seed)
  @start_line(design)
}

pub fn Engraver.step(edit self, design: Design, now: Int) {
  // The first strokes are cut a few at a time, and more hands join in as the plate fills.
  hands = min(3 + @lines_started / 2, most_burins)
  for _ in 0..most_seeds_tried_in_a_step {
    if @burins.size < hands and @plate.pot >= dregs { @start_line(design) }
  }

  for tip in replace(edit @burins, []) { @advance(tip, design, now) }
}

pub fn Engraver.is_at_rest(self) -> Bool {
  @burins.is_empty() and (@seedbed.waiting.is_empty() or @plate.pot < dregs)
}

// This is the only place where a line starts. A seed that has been crowded out is just dropped.
fn Engraver.start_line(edit self, design: Design) {
  // Any new burin stands on a seed that was waiting, and no seed was missing more darkness.
  claim every tip in @burins[(old @burins).size..] {
    any chosen in old @seedbed.waiting {
      tip.at == chosen.at and every seed in old @seedbed.waiting {
        (old @seedbed).missing_at(seed, @plate) <= (old @seedbed).missing_at(chosen, @plate)
      }
    }
  }

  neediest = @seedbed.take_neediest(@plate) else return
  tips = setting_out(neediest, @lines_started, design, @plate)
  if tips.size > 0 { @lines_started += 1 }
  @burins.append(tips)
}

// Makes a burin's next cut, and keeps the burin unless its line has ended.
fn Engraver.advance(edit self, take tip: Burin, design: Design, now: Int) {
  next = tip.next_cut(design, now) else return
  if tip.make(next, edit @plate) != :carved { return }
  if tip.cuts_made % cuts_between_sowings == 1 { sow_beside(next, edit @seedbed, design, @plate) }
  @burins.push(tip)
}
