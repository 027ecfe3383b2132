// Taking ink back from the plate, when the pot runs short.
import ./border
import ./cut { Swell }
import ./plate { Plate }
import ./ration { Ration }
import ./tiles { tile_count }

// Cuts the ration back until this much ink is beyond it, and lifts all of that. Whole contours go,
// from the last rank, so the lines that are left are still evenly spread. The latest tap's line
// only goes if the ration was down to that already.
pub fn reclaim(edit plate: Plate, edit ration: Ration, amount: Int) {
  if not ration.can_cut_back() { return plate.wipe() }
  ration.cut_back(first_rank_needed(plate, ration, amount))
  for tile in 0..tile_count {
    plate.lift_where(tile, made => not ration.admits(made.line.layer, made.line.level))
  }
}

// Makes every line finer at once, by just enough to return this much ink.
pub fn thin(edit plate: Plate, amount: Int) {
  require 0 < amount <= plate.print_ink()

  (kept, all) = (plate.print_ink() - amount, plate.print_ink())
  for tile in 0..tile_count {
    for index in 0..plate.tiles[tile].cuts.size {
      made = plate.tiles[tile].cuts[index]
      if border.owns(made) { continue }
      finer = Swell { from: made.swell.from * kept / all, to: made.swell.to * kept / all }
      plate.reswell(tile, index, finer)
    }
  }
}

fn first_rank_needed(plate: Plate, ration: Ration, amount: Int) -> Int {
  var ink_by_rank = Map<Int, Int>()
  for tile in plate.tiles {
    for made in tile.cuts {
      if border.owns(made) { continue }
      ink_by_rank.get_or_insert(
        ration.rank(made.line.layer, made.line.level),
        0,
      ) += made.swell.ink()
    }
  }

  var found = 0
  for (rank, ink) in reverse ink_by_rank.map((rank, ink) => (rank, ink)).sorted() {
    found += ink
    if found >= amount { return rank }
  }

  0
}
