// The places where lines are waiting to start, and the rule that says which goes next.
import ./cut { Layer, Point }
import ./plate { Plate }
import ./ration { Ration }
import ./tiles { TileId, tile_count, tile_of }

pub data Seed { at: Point, layer: Layer, level: Int }

// `wanted` is the ink that each tile needs to look as dark as the relief is there. `sown` lets a
// tile keep just one seed for each contour.
pub type Seedbed {
  pub readonly waiting: List<Seed> = [],
  pub readonly wanted: List<Size> = List.filled(tile_count, 0),
  sown: Set<(TileId, Layer, Int)> = Set(),
} where wanted.size == tile_count
  // A seed is only turned away for one that really is waiting.
  claim every plot in @sown {
    any seed in @waiting { seed.plot() == plot }
  }

pub fn Seedbed.new() -> Seedbed { Seedbed {} }

pub fn Seedbed.want(edit self, tile: TileId, ink: Size) { @wanted[tile] = ink }

pub fn Seedbed.all_wanted(self) -> Int { @wanted.sum(ink => Int(ink)) }

pub fn Seedbed.sow(edit self, seed: Seed) {
  claim @waiting == old @waiting or @waiting == old @waiting + [seed]
  claim any other in @waiting { other.plot() == seed.plot() }
  claim @wanted == old @wanted

  if @has_like(seed) { return }
  @sown.add(seed.plot())
  @waiting.push(seed)
}

// Sows a seed, in place of any that its tile already has for that contour.
pub fn Seedbed.resow(edit self, seed: Seed) {
  claim @waiting.has(seed) and @wanted == old @wanted
  claim every other in old @waiting { @waiting.has(other) or other.plot() == seed.plot() }

  @sow(seed)
  index = @waiting.find_where(other => other.plot() == seed.plot()) else panic("it was just sown")
  @waiting[index] = seed
}

pub fn Seedbed.has_like(self, seed: Seed) -> Bool { @sown.has(seed.plot()) }

// Drops the seeds of the contours that get no line.
pub fn Seedbed.weed(edit self, ration: Ration) {
  claim @waiting == (old @waiting).filter(seed => ration.admits(seed.layer, seed.level))
  claim @wanted == old @wanted

  @waiting.retain(seed => ration.admits(seed.layer, seed.level))
  @sown.retain(((_, layer, level)) => ration.admits(layer, level))
}

pub fn Seedbed.clear(edit self) {
  @waiting.clear()
  @sown.clear()
}

// How much darkness the seed's tile still lacks. It's negative if the tile is too dark.
pub fn Seedbed.missing_at(self, seed: Seed, plate: Plate) -> Int {
  spec cuts = plate.tiles[tile_of(seed.at)].cuts
  claim result == @wanted[tile_of(seed.at)] - cuts.sum(cut => cut.swell.ink())

  tile = tile_of(seed.at)
  @wanted[tile] - plate.tiles[tile].ink
}

// Whether no waiting seed is missing more darkness than this one.
pub spec fn Seedbed.is_neediest(self, chosen: Seed, plate: Plate) -> Bool {
  every seed in @waiting { @missing_at(seed, plate) <= @missing_at(chosen, plate) }
}

// Removes the waiting seed where the most darkness is still missing.
pub fn Seedbed.take_neediest(edit self, plate: Plate) -> Seed? {
  claim (result is none) == (old @waiting).is_empty()
  claim if result is none { @waiting.is_empty() }
  claim if result is some(chosen) { (old self).is_neediest(chosen, plate) }

  // No seed is lost or made up, and no tile's need is changed to suit.
  claim if result is some(chosen) { is_permutation(@waiting + [chosen], old @waiting) }
  claim @wanted == old @wanted

  if @waiting.is_empty() { return none }
  var best = 0, most = @missing_at(@waiting[0], plate)
  for index, seed in @waiting {
    invariant 0 <= best < @waiting.size and most == @missing_at(@waiting[best], plate)

    // No seed so far is missing more than the best one.
    invariant every earlier in @waiting[..index] { @missing_at(earlier, plate) <= most }

    missing = @missing_at(seed, plate)
    if missing > most { (best, most) = (index, missing) }
  }

  neediest = @waiting.swap_remove(best)
  _ = @sown.swap_remove(neediest.plot())
  neediest
}

fn Seed.plot(self) -> (TileId, Layer, Int) { (tile_of(@at), @layer, @level) }
