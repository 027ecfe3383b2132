// The plate and the pot of ink. Other modules can only change them through these methods, so the
// rules here hold whatever they do.
import ./border
import ./cut { Cut, Point, Swell, can_share_plate }
import ./tiles { TileId, far_cuts_are_clear, is_within_reach, tile_count, tile_of, tiles_near }

// All the ink that there is.
pub const supply = 3_000_000

// A cut has no room if it's the wrong length, is outside the border or is crowded by another.
pub type Outcome = carved | no_room | dry

// `version` goes up at each change, so that the GPU's copy of the tile can follow it.
pub type Tile {
  pub readonly cuts: List<Cut> = [],
  pub readonly ink: Size = 0,
  pub readonly version: Int = 0,
}
  claim @ink == @cuts.sum(cut => cut.swell.ink())

pub type Plate {
  pub readonly tiles: List<Tile>,
  pub readonly pot: Size,
  pub readonly has_border: Bool = false,
} where tiles.size == tile_count
  // Ink on the plate plus ink in the pot stays constant.
  claim @tiles.sum(tile => tile.ink) + @pot == supply
  // No two cuts crowd each other. gap.stet says what that means for the lines.
  claim every t, tile in @tiles {
    every i, cut in tile.cuts {
      every u, other_tile in @tiles {
        every j, other in other_tile.cuts { (t == u and i == j) or can_share_plate(cut, other) }
      }
    }
  }
  claim every t, tile in @tiles {
    every cut in tile.cuts { cut.has_proper_length() and tile_of(cut.from) == t }
  }
  // Once it's ruled, the border keeps every cut at its full width, until it's lifted as a whole.
  claim if @has_border {
    every index in 0..border.cut_count {
      @tiles[tile_of(border.cut_at(index).from)].cuts.has(border.cut_at(index))
    }
  }
  claim every method except [rule_border, lift_border] { @has_border == old @has_border }
  // Nothing puts ink outside the border, or leaves any there when it's ruled. Only `recut` can make
  // a plate that has some, since an older file has to open as it was saved.
  claim every method {
    if (old self).keeps_inside_border() { @keeps_inside_border() }
  }
  // A tile whose cuts change gets a later version, or the screen would go on showing the old ones.
  claim every method {
    every t, tile in old @tiles { @tiles[t] == tile or @tiles[t].version > tile.version }
  }

// Whether every line on the plate is one of the first `count` to be started, or else the border.
pub spec fn Plate.is_numbered_below(self, count: Int) -> Bool {
  every tile in @tiles {
    every cut in tile.cuts {
      0 <= cut.line.number < count or (@has_border and cut.line == border.line)
    }
  }
}

pub spec fn Plate.keeps_inside_border(self) -> Bool {
  if @has_border {
    every tile in @tiles {
      every cut in tile.cuts { cut.line == border.line or border.encloses(cut) }
    }
  }
}

// Whether these are all its cuts, tile by tile.
pub spec fn Plate.holds(self, cuts: [List<Cut>]) -> Bool {
  cuts.size == tile_count and every t, tile in @tiles { tile.cuts == cuts[t] }
}

pub spec fn Plate.is_later_than(self, earlier: Plate) -> Bool {
  every t, tile in earlier.tiles { @tiles[t] == tile or @tiles[t].version > tile.version }
}

pub fn Plate.new() -> Plate {
  claim result.pot == supply

  Plate { tiles: List.filled(tile_count, Tile {}), pot: supply }
}

pub fn Plate.ink(self) -> Int {
  claim result + @pot == supply

  @tiles.sum(tile => tile.ink)
}

pub fn Plate.border_ink(self) -> Int {
  if @has_border { border.ink } else { 0 }
}

// The ink of all its lines but the border.
pub fn Plate.print_ink(self) -> Int { supply - @pot - @border_ink() }

pub fn Plate.has(self, cut: Cut) -> Bool { @tiles[tile_of(cut.from)].cuts.has(cut) }

// Whether a cut can't be lifted or given another width. That's just the border's cuts, except while
// the plate itself is ruling or lifting them. So other modules ask `border.owns`.
fn Plate.is_fixed(self, cut: Cut) -> Bool { @has_border and border.owns(cut) }

pub fn Plate.is_in_bounds(self, cut: Cut) -> Bool { not @has_border or border.encloses(cut) }

// Only the nearby tiles are searched, but the answer is right for the whole plate.
pub fn Plate.has_room(self, cut: Cut) -> Bool {
  claim result
    == (cut.has_proper_length() and @is_in_bounds(cut) and every tile in @tiles {
      every other in tile.cuts { can_share_plate(other, cut) }
    })

  if not cut.has_proper_length() or not @is_in_bounds(cut) { return false }
  prove every tile in @tiles {
    every other in tile.cuts {
      is_within_reach(other.from, cut.from) or can_share_plate(other, cut)
    }
  } by {
    far_cuts_are_clear(other, cut)
  }

  not @has_cut_near(cut.from, other => crowds(other, cut))
}

pub fn Plate.has_cut_near(self, point: Point, is_sought: fn(Cut) -> Bool) -> Bool {
  tiles_near(point).any(tile => @tiles[tile].cuts.any(other => is_sought(other)))
}

// Whether a cut is in the way of another. The first test only saves time.
pub fn crowds(a: Cut, b: Cut) -> Bool {
  claim if a.has_proper_length() and b.has_proper_length() { result == not can_share_plate(a, b) }

  proof far_cuts_are_clear(a, b)
  is_within_reach(a.from, b.from) and not can_share_plate(a, b)
}

// Adds a cut and fills it from the pot, if there's room for it and enough ink.
pub fn Plate.carve(edit self, cut: Cut) -> Outcome {
  claim (result == :carved) == (old @has_room(cut) and cut.swell.ink() <= old @pot)
  claim (result == :no_room) == not old @has_room(cut)
  claim every t, tile in old @tiles {
    @tiles[t].cuts
      == if result == :carved and t == tile_of(cut.from) { tile.cuts + [cut] } else { tile.cuts }
  }

  if not @has_room(cut) { return :no_room }
  if cut.swell.ink() > @pot { return :dry }
  @pot -= cut.swell.ink()
  @tiles[tile_of(cut.from)].add(cut)
  :carved
}

// Burnishes a cut away, and returns its ink to the pot. The tile's last cut takes its place.
pub fn Plate.lift(edit self, tile: TileId, index: Int) {
  require 0 <= index < @tiles[tile].cuts.size and not @is_fixed(@tiles[tile].cuts[index])
  claim @pot == old @pot + old @tiles[tile].cuts[index].swell.ink()
  claim is_permutation(@tiles[tile].cuts + [old @tiles[tile].cuts[index]], old @tiles[tile].cuts)
  claim every t, other in old @tiles { t == tile or @tiles[t] == other }

  @pot += @tiles[tile].cuts[index].swell.ink()
  @tiles[tile].remove(index)
  spec last = @tiles[tile].cuts.size
  prove every t, now in @tiles {
    every i, cut in now.cuts {
      cut == (old @tiles)[t].cuts[if t == tile and i == index { last } else { i }]
    }
  }

  // So a cut that stays is still clear of the one that has moved.
  prove every t, now in @tiles {
    every i, cut in now.cuts {
      index == last or (t == tile and i == index) or can_share_plate(cut, @tiles[tile].cuts[index])
    }
  }
}

pub fn Plate.lift_where(edit self, tile: TileId, is_unwanted: fn(Cut) -> Bool) {
  claim every cut in @tiles[tile].cuts {
    (old @tiles[tile].cuts).has(cut) and (@is_fixed(cut) or not is_unwanted(cut))
  }

  claim every cut in old @tiles[tile].cuts { is_unwanted(cut) or @tiles[tile].cuts.has(cut) }
  claim every t, other in old @tiles { t == tile or @tiles[t] == other }
  claim @pot >= old @pot

  for index in reverse 0..@tiles[tile].cuts.size {
    made = @tiles[tile].cuts[index]
    if is_unwanted(made) and not @is_fixed(made) { @lift(tile, index) }
  }
}

// Lifts everything but the border.
pub fn Plate.wipe(edit self) {
  claim every tile in @tiles {
    every cut in tile.cuts { @is_fixed(cut) }
  }

  claim @has_border or (@pot == supply and every tile in @tiles { tile.cuts.is_empty() })

  for tile in 0..tile_count {
    // The tiles that have been wiped stay bare.
    invariant every done in 0..tile {
      every cut in @tiles[done].cuts { @is_fixed(cut) }
    }

    @lift_where(tile, _ => true)
  }

  prove @has_border or every tile in @tiles { tile.ink == 0 }
}

// Cuts the whole border, after lifting two kinds of cut. Neither kind includes the other. A
// crossing cut never crowds the border, but may be outside it. A main cut may be inside it and
// still crowd it, since the clearance is half a unit more than `border.encloses` asks for.
pub fn Plate.rule_border(edit self) {
  require not @has_border and @pot >= border.ink
  claim @has_border and @pot >= old @pot - border.ink
  claim every t, tile in @tiles {
    every cut in tile.cuts { (old @tiles)[t].cuts.has(cut) or border.is_genuine(cut) }
  }

  @lift_cuts_outside_border()
  for index in 0..border.cut_count {
    invariant every tile in @tiles {
      every cut in tile.cuts { cut.line == border.line or border.encloses(cut) }
    }

    invariant @pot >= old @pot - index * border.ink / border.cut_count
    invariant every done in 0..index { @has(border.cut_at(done)) }
    invariant every t, tile in @tiles {
      every cut in tile.cuts { (old @tiles)[t].cuts.has(cut) or border.is_genuine(cut) }
    }

    next = border.cut_at(index)
    @lift_cuts_that_crowd(next)
    if @carve(next) != :carved { panic("the border's own cuts crowd each other") }
  }

  @has_border = true
}

fn Plate.lift_cuts_outside_border(edit self) {
  require not @has_border
  claim @pot >= old @pot
  claim every t, tile in @tiles {
    every cut in tile.cuts { (old @tiles)[t].cuts.has(cut) and border.encloses(cut) }
  }

  for tile in 0..tile_count {
    invariant every t, now in @tiles {
      every cut in now.cuts {
        (old @tiles)[t].cuts.has(cut) and (t >= tile or border.encloses(cut))
      }
    }

    @lift_where(tile, made => not border.encloses(made))
  }
}

fn Plate.lift_cuts_that_crowd(edit self, next: Cut) {
  claim @pot >= old @pot
  claim every t, tile in @tiles {
    every cut in tile.cuts { (old @tiles)[t].cuts.has(cut) }
  }

  claim every t, tile in old @tiles {
    every cut in tile.cuts { cut.line != next.line or @tiles[t].cuts.has(cut) }
  }

  for tile in tiles_near(next.from) {
    @lift_where(tile, other => other.line != next.line and crowds(other, next))
  }
}

pub fn Plate.lift_border(edit self) {
  claim not @has_border and @pot >= old @pot
  claim every tile in @tiles {
    every cut in tile.cuts { cut.line != border.line }
  }

  claim every t, tile in @tiles {
    every cut in tile.cuts { (old @tiles)[t].cuts.has(cut) }
  }

  @has_border = false
  for tile in 0..tile_count { @lift_where(tile, made => border.owns(made)) }
}

// This plate with other cuts in place of its own, or none if they aren't all in their right tiles,
// or don't all find room and ink. The versions go on from this plate's. It has a border if they
// include the whole of one, even if others lie outside it.
pub fn Plate.recut(self, cuts: [List<Cut>]) -> Plate? {
  claim if result is some(plate) { plate.holds(cuts) and plate.is_later_than(self) }

  // The cuts of any plate are accepted, so nothing that was saved is ever refused here.
  claim every saved: Plate {
    if saved.holds(cuts) { result is not none }
  }

  if cuts.size != tile_count { return none }
  var plate = copy self
  plate.has_border = false
  plate.wipe()
  for tile, in_tile in cuts {
    for index, made in in_tile {
      invariant plate.is_later_than(self) and plate.has_got_to(cuts, tile, index)

      prove every saved: Plate {
        if saved.holds(cuts) {
          tile_of(made.from) == tile and plate.has_room(made) and made.swell.ink() <= plate.pot
        }
      } by {
        if saved.holds(cuts) { next_cut_fits(plate, saved, cuts, tile, index) }
      }

      if tile_of(made.from) != tile or plate.carve(made) != :carved { return none }
    }
  }

  plate.has_border = every index in 0..border.cut_count { plate.has(border.cut_at(index)) }
  plate
}

// Whether it has just those of the cuts that come before this one.
spec fn Plate.has_got_to(self, cuts: [List<Cut>], tile: Int, index: Int) -> Bool {
  every t, now in @tiles {
    now.cuts == cuts[t][..if t < tile { cuts[t].size } else if t == tile { index } else { 0 }]
  }
}

// A plate that has only some of another's cuts has room and ink for the next of them.
proof fn next_cut_fits(plate: Plate, saved: Plate, cuts: [List<Cut>], tile: TileId, index: Int) {
  require saved.holds(cuts) and 0 <= index < cuts[tile].size and plate.has_got_to(cuts, tile, index)
  require not plate.has_border

  spec next = cuts[tile][index]
  claim tile_of(next.from) == tile and plate.has_room(next)
  claim next.swell.ink() <= plate.pot

  prove next == saved.tiles[tile].cuts[index]
  prove every t, now in plate.tiles {
    every i, other in now.cuts {
      other == saved.tiles[t].cuts[i] and (t != tile or i != index)
    }
  }

  // No tile has more ink than the saved one, and this tile lacks at least the next cut's.
  prove every t, now in plate.tiles { now.ink <= saved.tiles[t].ink }
  prove cuts[tile] == plate.tiles[tile].cuts + [next] + cuts[tile][index + 1..]
  prove cuts[tile][index + 1..].sum(cut => cut.swell.ink()) >= 0
  prove plate.tiles[tile].ink + next.swell.ink() <= saved.tiles[tile].ink
  spec lacking = range_list(0, tile_count).map(t => saved.tiles[t].ink - plate.tiles[t].ink)
  prove lacking[tile] <= lacking.sum()
  prove lacking.sum() == saved.tiles.sum(now => now.ink) - plate.tiles.sum(now => now.ink)
}

// Makes a cut wider or narrower, unless that would take more ink than the pot has.
pub fn Plate.reswell(edit self, tile: TileId, index: Int, swell: Swell) {
  require 0 <= index < @tiles[tile].cuts.size and not @is_fixed(@tiles[tile].cuts[index])
  spec before = old @tiles[tile].cuts[index]
  claim @tiles[tile].cuts[index]
    == if swell.ink() <= old @pot + before.swell.ink() { Cut { ..before, swell } } else { before }
  claim @pot == old @pot + before.swell.ink() - @tiles[tile].cuts[index].swell.ink()

  extra = swell.ink() - @tiles[tile].cuts[index].swell.ink()
  if extra > @pot { return }
  @pot -= extra
  @tiles[tile].reswell(index, swell)
}

fn Tile.add(edit self, cut: Cut) {
  @ink += cut.swell.ink()
  @cuts.push(cut)
  @version += 1
}

fn Tile.remove(edit self, index: Int) {
  // Saying where each cut came from lets the plate see that those that stay are still apart.
  claim every i, cut in @cuts {
    cut == (old @cuts)[if i == index { @cuts.size } else { i }]
  }

  @ink -= @cuts[index].swell.ink()
  _ = @cuts.swap_remove(index)
  @version += 1
}

fn Tile.reswell(edit self, index: Int, swell: Swell) {
  @ink += swell.ink() - @cuts[index].swell.ink()
  @cuts[index].swell = swell
  @version += 1
}
