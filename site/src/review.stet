// How far the engraver has got in going over the plate. She does that after any change, and the
// print is only at rest once she has been all through it.
import ./tiles { TileId, tile_count }

type TilesLeft = Int where 1 <= it <= tile_count

// A review goes through these in order. Each says what's to be done next.
pub type Phase =
  // The clay or the lamp has changed, so the tiles that are left may have an old need.
  | measure(TilesLeft)
  // Every need is known, and the cuts are made to suit the design and the ration.
  | retouch(TilesLeft)
  // Once the lines have spread as far as they can, any ground that they missed is sown.
  | survey
  // Once those lines have grown too, the plate shows whether the ration was too large or small.
  | check_ration
  | done

// The tiles are taken in turn, round and round. A review that starts again goes on from
// `next_tile`, so that none is neglected however often that happens.
pub type Review { pub readonly phase: Phase, pub readonly next_tile: TileId = 0 }

// One that has nothing left to do, not even a survey.
pub fn Review.finished() -> Review { Review { phase: :done } }

pub fn Review.tiles_to_measure(self) -> Size {
  if @phase is :measure(left) { left } else { 0 }
}

// Every tile is retouched again after it has been measured, which catches any cut that a burin had
// begun before the change.
pub fn Review.tiles_to_retouch(self) -> Size {
  match @phase {
    :measure(_) => tile_count
    :retouch(left) => left
    else => 0
  }
}

pub spec fn Review.has_yet_to_measure(self, tile: TileId) -> Bool {
  tile - @next_tile + (if tile < @next_tile { tile_count } else { 0 }) < @tiles_to_measure()
}

pub fn Review.start_measuring(edit self) { @phase = :measure(tile_count) }

// This is for when every need has been worked out at once.
pub fn Review.skip_measuring(edit self) { @phase = :retouch(tile_count) }

// Has every tile retouched again. That mustn't put the measuring back, or new lines could wait for
// ever.
pub fn Review.restart(edit self) {
  if @phase is not :measure(_) { @phase = :retouch(tile_count) }
}

pub fn Review.pass_tile(edit self) {
  @next_tile = (@next_tile + 1) % tile_count
  @phase = match @phase {
    :measure(left) => if left > 1 { :measure(left - 1) } else { :retouch(tile_count) }
    :retouch(left) => if left > 1 { :retouch(left - 1) } else { :survey }
    else => panic("no tile was due")
  }
}

pub fn Review.pass_survey(edit self) {
  proved require @phase == :survey

  @phase = :check_ration
}

pub fn Review.finish(edit self) {
  proved require @phase == :check_ration

  @phase = :done
}
