// Starting lines, each at the neediest seed or at a tap.
part of engraver

const first_strokes = 20
const most_seeds_tried_in_a_step = 40

// The first strokes are cut a few at a time, and more burins join in as the plate fills.
const first_burins = 3
const lines_for_another_burin = 2
const most_burins = 40

// This much is set aside for each burin at work, so that few lines are left half done.
const ink_for_a_burin = 3000

pub fn Engraver.is_sketching(self) -> Bool { @lines_started < first_strokes and @burins.size > 0 }

// Starts as many lines as she has burins and ink for.
fn Engraver.start_lines(edit self, design: Design) {
  proved require @keeps_up_with(design)

  // After a change, nobody can tell which seed is the neediest until every tile has been measured.
  if @review.tiles_to_measure() > 0 { return }
  hands = min(first_burins + @lines_started / lines_for_another_burin, most_burins)
  for _ in 0..most_seeds_tried_in_a_step {
    if @burins.size < hands
        and @ink_to_spend() >= @reserve(dregs + @burins.size * ink_for_a_burin) {
      @start_line(design)
    }
  }
}

// Makes this the only seed that's waiting, so that the next line starts there, and then puts the
// others back. If the ink is spent, some contours are given up first, along with their seeds.
pub fn Engraver.begin_at(edit self, seed: Seed, design: Design) {
  spec number = old @lines_started
  claim if (old self).has_ink_to_spare() {
    @seedbed == old @seedbed
  } else {
    every other in old @seedbed.waiting {
      @seedbed.waiting.has(other) or not @ration.admits(other.layer, other.level)
    }
  }

  claim every tip in @burins { tip.line.number < number or tip.starts(seed, number) }
  claim (@lines_started > number) == (setting_out(seed, number, design, @plate).size > 0)

  @ration.favor(seed.level)
  if not @has_ink_to_spare() { @reclaim(most_reclaimed_at_once) }
  others = copy @seedbed
  @seedbed.clear()
  @seedbed.sow(seed)
  @start_line(design)
  @seedbed = others
  @review.restart()
}

// This is the only place where a line starts, as app.stet claims. A seed that has been crowded out
// is just dropped.
fn Engraver.start_line(edit self, design: Design) {
  // Seeds are only ever compared by what the clay and the lamp call for now.
  proved require @seedbed.waiting.size <= 1 or @knows_needs_of(design)
  spec waiting = old @seedbed.waiting
  spec number = old @lines_started
  spec busy = (old @burins).size
  claim if waiting.is_empty() { @burins.size == busy and @seedbed.waiting.is_empty() }

  // Just one seed is used up, and no other was missing more darkness. If it has room, its line
  // starts there, in the seed's own layer.
  claim if not waiting.is_empty() {
    any chosen in waiting {
      is_permutation(@seedbed.waiting + [chosen], waiting)
        and (old @seedbed).is_neediest(chosen, @plate)
        and identical(@burins[busy..], setting_out(chosen, number, design, @plate)[..])
        and every tip in @burins[busy..] { tip.starts(chosen, number) }
    }
  }

  claim @lines_started == if @burins.size == busy { number } else { number + 1 }
  claim identical(@burins[..busy], (old @burins)[..])
  claim @plate == old @plate and @seedbed.wanted == old @seedbed.wanted

  neediest = @seedbed.take_neediest(@plate) else return
  fresh = setting_out(neediest, @lines_started, design, @plate)
  if fresh.size > 0 { @lines_started += 1 }
  @burins.append(fresh)
}
