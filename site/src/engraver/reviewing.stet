// Going over the plate after a change, to mend what no longer suits the design or the ration.
// review.stet has the order of it.
part of engraver

// Tells her that the clay or the lamp has changed.
pub fn Engraver.notice_change(edit self) { @review.start_measuring() }

// Measures and retouches the next few tiles that the review has left.
pub fn Engraver.go_on_reviewing(edit self, most_tiles: Int, design: Design) {
  claim if (old self).keeps_up_with(design) { @keeps_up_with(design) }
  claim if (old self).keeps_up_with(design) and (old self).is_rationed() { @is_rationed() }

  is_measuring = @review.tiles_to_measure() > 0
  for _ in 0..min(most_tiles, @review.tiles_to_retouch()) {
    @retouch(@review.next_tile, design)
    @review.pass_tile()
  }

  if is_measuring { @ration_for_new_needs(design) }
}

// Swells or thins a tile's cuts to suit the design, lifts those that have no place in it, and sows
// seeds wherever that has left room.
pub fn Engraver.retouch(edit self, tile: TileId, design: Design) {
  claim @seedbed.wanted[tile] == design.ink_wanted(tile)
  claim every other: TileId {
    other == tile or @seedbed.wanted[other] == old @seedbed.wanted[other]
  }

  claim @review.next_tile == old @review.next_tile
  claim @review.tiles_to_retouch() == old @review.tiles_to_retouch()
    or @review.tiles_to_retouch() == tile_count

  @seedbed.want(tile, design.ink_wanted(tile))

  // If she's over the allowance already, `step` is taking ink back, and will have her come again.
  // If the print keeps every line, she makes them all lighter instead.
  spare = @ink_to_spend()
  if not @ration.keeps_every_line
      and 0 <= spare < most_reclaimed_at_once
      and spare < @cost_of_retouching(tile, design) {
    @reclaim(most_reclaimed_at_once)
  }

  for index in reverse 0..@plate.tiles[tile].cuts.size {
    made = @plate.tiles[tile].cuts[index]
    if border.owns(made) { continue }
    if index % (2 * cuts_between_sowings) == 0 { @sow_beside(made, design) }
    match @swell_for(made, design) {
      some(wanted) => if not @can_spend(wanted.ink() - made.swell.ink()) {
        @owes_ink = true
      } else if wanted != made.swell {
        @plate.reswell(tile, index, wanted)
      }
      none => {
        @plate.lift(tile, index)
        sowing.sow_in_place_of(made, @ration, edit @seedbed, design, @plate)
      }
    }
  }
}

fn Engraver.swell_for(self, made: Cut, design: Design) -> Swell? {
  if border.owns(made) { return made.swell }
  @ration.swell_for(made, try design.swell_for(made))
}

fn Engraver.cost_of_retouching(self, tile: TileId, design: Design) -> Int {
  @plate.tiles[tile].cuts.sum(
    made => max((@swell_for(made, design)?.ink() else 0) - made.swell.ink(), 0)
  )
}

// The review's last two phases each wait until she's idle. If the survey sows nothing, she still
// is, so both are done in the same step.
fn Engraver.wind_up_review(edit self, design: Design) {
  if @review.phase == :survey and @is_idle() { @survey(design) }
  if @review.phase == :check_ration and @is_idle() { @check_ration() }
}

// When the lines have spread as far as they can, she sows whatever ground they haven't reached.
fn Engraver.survey(edit self, design: Design) {
  proved require @review.phase == :survey

  @review.pass_survey()
  if @has_nothing_to_grow_from() { return }
  sowing.sow_bare_ground(@ration, edit @seedbed, design, @plate)
}
