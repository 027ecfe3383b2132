// Driving the burins, whose lines sow seeds as they go.
part of engraver

const cuts_retraced_in_a_step = 4
const cuts_between_sowings = 5

fn Engraver.drive_burins(edit self, design: Design, now: Int) {
  for index in reverse 0..@burins.size {
    if not @advance(index, design, now) { _ = @burins.swap_remove(index) }
  }
}

// Makes a burin's next cut, or several if it's only retracing. Returns false if its line has ended.
fn Engraver.advance(edit self, index: Int, design: Design, now: Int) -> Bool {
  for _ in 0..cuts_retraced_in_a_step {
    next = @burins[index].next_cut(design, now) else return false
    swell = @ration.swell_for(next, next.swell)
    if swell.ink() > @ink_to_spend() {
      // The seed marks the line as unfinished.
      sowing.sow_in_place_of(next, @ration, edit @seedbed, design, @plate)
      return false
    }

    if @burins[index].make(next, swell, design, edit @plate) != :carved { return false }
    if @burins[index].is_retracing { continue }
    if @burins[index].cuts_made % cuts_between_sowings == 1 { @sow_beside(next, design) }
    break
  }

  true
}

fn Engraver.sow_beside(edit self, parent: Cut, design: Design) {
  sowing.sow_beside(parent, @is_sketching(), @ration, edit @seedbed, design, @plate)
}

fn Engraver.sow_from_every_tile(edit self, design: Design) {
  for tile in 0..tile_count {
    parent = copy @plate.tiles[tile].cuts.first_where(made => not border.owns(made)) else continue
    @sow_beside(parent, design)
  }
}
