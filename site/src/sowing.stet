// Lines sow the seeds of other lines beside themselves.
import shading { Vec2 }
import ./burin
import ./cut { Cut, Layer }
import ./design { Design }
import ./oval { place_of, point_at }
import ./plate { Plate }
import ./seeds { Seed, Seedbed }
import ./tiles { tile_of }

// How many lines away the seeds fall. The far ones let the first strokes spread over the whole
// form, before the near ones fill it in.
const throws = [9, -9, 1, -1]

pub fn sow_beside(parent: Cut, edit seedbed: Seedbed, design: Design, plate: Plate) {
  (layer, at) = (parent.line.layer, place_of(parent.from))
  stride = design.field_at(layer, at).stride()
  for throw in throws {
    sow_near(at, layer, parent.line.level + throw * stride, edit seedbed, design, plate)
  }

  // The crossing layer waits until the main one has done a good part of the work.
  tile = tile_of(parent.from)
  if layer == :main and plate.tiles[tile].ink * 5 >= seedbed.wanted[tile] * 2 {
    level = design.field_at(:crossing, at).nearest_level()
    sow_near(at, :crossing, level, edit seedbed, design, plate)
  }
}

fn sow_near(
  guess: Vec2,
  layer: Layer,
  level: Int,
  edit seedbed: Seedbed,
  design: Design,
  plate: Plate,
) {
  at = design.settle(layer, level, guess) else return
  seed = Seed { at: point_at(at), layer, level }
  if seedbed.has_like(seed) { return }
  if burin.setting_out(seed, -1, design, plate).size > 0 { seedbed.sow(seed) }
}
