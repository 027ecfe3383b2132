// Taking ink back from the plate, when the pot runs short.
import ./plate { Plate }
import ./tiles { tile_count }

// Lifts whole lines until this much ink has come back, or the plate is bare. The newest go first,
// since they were the least needed.
pub fn reclaim(edit plate: Plate, amount: Int) {
  oldest_to_go = oldest_line_needed(plate, amount)
  for tile in 0..tile_count {
    plate.lift_where(tile, made => made.line.number >= oldest_to_go)
  }
}

fn oldest_line_needed(plate: Plate, amount: Int) -> Int {
  var ink_by_line = Map<Int, Int>()
  for tile in plate.tiles {
    for made in tile.cuts {
      ink_by_line.get_or_insert(made.line.number, 0) += made.swell.ink()
    }
  }

  var found = 0
  for (number, ink) in reverse ink_by_line.map((number, ink) => (number, ink)).sorted() {
    found += ink
    if found >= amount { return number }
  }

  0
}
