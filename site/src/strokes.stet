// How the plate's cuts are drawn.
import gpu
import graphics { RenderPass }
import shading { Quad, Rgba, Vec2, exp, mix, rgba, saturate, smoothstep, vec2 }
import ./cut { Cut }
import ./oval { grains_per_unit }
import ./plate { Plate }
import ./tiles { tile_count }

const steps_to_dry: F32 = 26
const tiles_in_a_batch = 10
pub const widest_hairline: F32 = 0.75

// A cut as the GPU has it. It's flat and still in grains, which makes it much quicker to send.
data Stroke { x0: F32, y0: F32, x1: F32, y1: F32, width0: F32, width1: F32, made_at: F32 }

// The strokes of a few tiles. Only the batches that have changed are sent to the GPU again.
type Batch { strokes: gpu.Buffer<Stroke>? = none, version: Int = 0 }

pub type Strokes { batches: List<Batch> }

pub fn Strokes.new() -> Strokes {
  Strokes { batches: List.filled_by(tile_count / tiles_in_a_batch, _ => Batch {}) }
}

pub fn Strokes.catch_up(edit self, plate: Plate) {
  for k in 0..@batches.size {
    row = plate.tiles[k * tiles_in_a_batch..(k + 1) * tiles_in_a_batch]
    version = row.sum(tile => tile.version)
    if version == @batches[k].version { continue }

    var strokes = List<Stroke>()
    for tile in row {
      for made in tile.cuts { strokes.push(Stroke.of(made)) }
    }

    @batches[k] = Batch { strokes: gpu.Buffer.of(strokes), version }
  }
}

// Red gets how much of each pixel is inked, and green how wet that ink is. Keeping the greater of
// two values lets the cuts of a line overlap at their ends without showing beads.
pub fn Strokes.draw(self, edit pass: RenderPass, now: F32, pixel_size: F32) {
  for batch in @batches {
    strokes = batch.strokes else continue
    pass.draw_quads(
      strokes,
      :max,
      stroke => stroke.quad(pixel_size),
      (pixel, stroke) => stroke.ink_at(pixel.position_2d(), now, pixel_size),
    )
  }
}

fn Stroke.of(made: Cut) -> Stroke {
  Stroke {
    x0: F32(made.from.x),
    y0: F32(made.from.y),
    x1: F32(made.to.x),
    y1: F32(made.to.y),
    width0: F32(made.swell.from),
    width1: F32(made.swell.to),
    made_at: F32(made.made_at),
  }
}

fn Stroke.from(self) -> Vec2 { vec2(@x0, @y0) / grains_per_unit }
fn Stroke.to(self) -> Vec2 { vec2(@x1, @y1) / grains_per_unit }

fn Stroke.quad(self, pixel_size: F32) -> Quad {
  Quad.stroke(@from(), @to(), max(@width0, @width1) / grains_per_unit / 2 + 0.3 + pixel_size)
}

fn Stroke.ink_at(self, at: Vec2, now: F32, pixel_size: F32) -> Rgba {
  (offset, span) = (at - @from(), @to() - @from())
  along = saturate(offset.dot(span) / span.length_squared())
  width = drawn_width(@width0, @width1, along)
  cover = line_cover((offset - span * along).length(), width, pixel_size)
  rgba(cover, exp((@made_at - now) / steps_to_dry) * saturate(cover * 8), 0, 1)
}

// How many units wide a cut looks, part of the way along it. The widths of its ends are in grains.
pub fn drawn_width(width0: F32, width1: F32, along: F32) -> F32 {
  width = mix(width0, width1, along) / grains_per_unit

  // In the light a hairline gathers into flicks, as a burin does when it skips over the copper.
  width * mix(1, 30 * (along * (1 - along)).powi(2), smoothstep(widest_hairline, 0.35, width))
}

// How much of a pixel is covered by a line whose middle is `distance` away.
pub fn line_cover(distance: F32, width: F32, pixel_size: F32) -> F32 {
  blur = pixel_size * 0.95
  smoothstep(-blur, blur, distance + width / 2) - smoothstep(-blur, blur, distance - width / 2)
}
