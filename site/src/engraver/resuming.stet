// What Save takes of her work, and how she takes it up again from a file.
part of engraver

pub fn Engraver.progress(self) -> Progress {
  claim @plate.holds(result.cuts) and result.lines_started == @lines_started
  claim result.has_border() == @plate.has_border

  Progress {
    cuts: @plate.tiles.map(tile => tile.cuts),
    tips: @burins.filter_map(tip => tip.last_cut(@plate)),
    seeds: @seedbed.waiting,
    lines_started: @lines_started,
    ration: @ration,
    is_at_rest: @is_at_rest(),
  }
}

// An engraver who takes up saved work on an old plate, or none if that work breaks a rule.
pub fn Engraver.resuming(
  saved: Progress,
  allowance: Int,
  design: Design,
  old_plate: Plate,
) -> Engraver? {
  claim if result is some(engraver) {
    engraver.plate.holds(saved.cuts)
      and engraver.plate.is_later_than(old_plate)
      and engraver.lines_started == saved.lines_started
      and engraver.allowance == allowance
      and engraver.plate.has_border == saved.has_border()
  }

  // A file has no say in which seed is the neediest.
  claim if result is some(engraver) { engraver.knows_needs_of(design) and engraver.is_rationed() }

  // Nor can it start a line. Its burins only go on from the ends of lines that are on the plate.
  claim if result is some(engraver) {
    every last in saved.tips { engraver.plate.tiles[tile_of(last.from)].cuts.has(last) }
      and every tip in engraver.burins {
        any last in saved.tips { tip.line == last.line and tip.at == last.to }
      }
  }

  plate = try old_plate.recut(saved.cuts)
  lines_started = saved.lines_started
  if lines_started < 0
      or not plate.tiles.all(tile => tile.cuts.all(made => is_known(made, plate, lines_started)))
      or not saved.tips.all(last => plate.has(last) and not border.owns(last)) {
    return none
  }

  prove if plate.has_border { plate.has(border.cut_at(0)) }
  var seedbed = Seedbed()
  for tile in 0..tile_count { seedbed.want(tile, design.ink_wanted(tile)) }
  for seed in saved.seeds { seedbed.sow(seed) }
  var burins = List<Burin>()
  for last in saved.tips { burins.push(going_on_from(last, design) else continue) }

  // A print that was saved at rest has to stay as it was. So she takes its review as finished, and
  // doesn't even survey it for bare ground. For any other she plans afresh, which starts a review.
  var engraver = Engraver {
    plate,
    seedbed,
    burins,
    lines_started,
    allowance,
    ration: saved.ration,
    review: Review.finished(),
  }

  if not (saved.is_at_rest and engraver.can_stay_at_rest()) { engraver.plan_ration() }
  engraver
}

// Whether a cut is of a line that has been started, or of a border that's whole.
fn is_known(made: Cut, plate: Plate, lines_started: Int) -> Bool {
  0 <= made.line.number < lines_started or (plate.has_border and border.is_genuine(made))
}

fn Engraver.can_stay_at_rest(self) -> Bool {
  @is_idle()
    and @ink_to_spend() >= 0
    and @ration.keeps_every_line == ration.affords_every_line(@allowance, @seedbed.all_wanted())
}
