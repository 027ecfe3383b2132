// The small things that lie on top of the note: seeds, burins, the brush and the lamp.
import gpu
import graphics { RenderPass }
import shading { Quad, Rgba, Vec2, abs, cos, exp, mix, saturate, vec2 }
import ./banknote { inside }
import ./colors { tint }
import ./oval { place_of }
import ./strokes { line_cover }
import ./world { World }

// A seed is drawn at its largest where this much ink is missing.
const great_need: F32 = 4500

type Kind = seed | burin | brush | lamp

data Mark { kind: Kind, at: Vec2, radius: F32 }

pub fn draw(edit pass: RenderPass, world: World, pixel_size: F32) {
  draw_marks(edit pass, marks_of(world), world.now, pixel_size)
}

pub fn draw_lamp(edit pass: RenderPass, world: World, pixel_size: F32) {
  lamp = Mark { kind: :lamp, at: world.lamp_in_sight(), radius: 110 }
  draw_marks(edit pass, [lamp], world.now, pixel_size)
}

fn draw_marks(edit pass: RenderPass, marks: [Mark], now: Int, pixel_size: F32) {
  seconds = F32(now) / 60
  pass.draw_quads(
    gpu.Buffer.of(marks),
    :alpha,
    mark => Quad.square(mark.at, mark.radius + 4),
    (pixel, mark) => mark.color_at(pixel.position_2d() - mark.at, seconds, pixel_size),
  )
}

fn marks_of(world: World) -> List<Mark> {
  var marks = List<Mark>()
  engraver = world.engraver

  // Once the ink has run out, the seeds that are left would only speckle the print.
  if engraver.has_ink_to_spare() {
    for seed in engraver.seedbed.waiting {
      need = F32(engraver.seedbed.missing_at(seed, engraver.plate)) / great_need
      if need > 0.2 {
        marks.push(Mark { kind: :seed, at: place_of(seed.at), radius: 2 * min(need, 1) })
      }
    }
  }

  for tip in engraver.burins {
    if not tip.is_retracing {
      marks.push(Mark { kind: :burin, at: place_of(tip.at), radius: 14 })
    }
  }

  if world.pointer is some(at) and world.settings.tool.is_brush {
    marks.push(Mark { kind: :brush, at, radius: F32(world.settings.brush_radius) })
  }

  marks
}

fn Mark.color_at(self, away: Vec2, seconds: F32, pixel_size: F32) -> Rgba {
  match @kind {
    :seed => colors.wet_ink.with_alpha(line_cover(away.length(), 2 * @radius, pixel_size))
    :burin => glint(away / @radius)
    :brush => ring(abs(away.length() - @radius), pixel_size)
    :lamp => sun(away, @radius, seconds, pixel_size)
  }
}

// A star with four points. `away` is 1 at their tips.
fn glint(away: Vec2) -> Rgba {
  star = saturate(1 - away.length()) * exp(abs(away.x * away.y) * -36)
  tint(colors.gold, colors.paper, star * 2 - 0.7).with_alpha(saturate(star * 2.6))
}

// It has a pale edge, so that it shows on ink as well as on paper.
fn ring(distance: F32, pixel_size: F32) -> Rgba {
  tint(colors.paper, colors.wet_ink, line_cover(distance, 2.4, pixel_size))
    .with_alpha(line_cover(distance, 5, pixel_size))
}

fn sun(away: Vec2, glow_radius: F32, seconds: F32, pixel_size: F32) -> Rgba {
  (radius, angle) = (away.length(), away.y.atan2(away.x + 0.001) + seconds * 0.2)
  rays = radius - mix(45, 25, abs(cos(angle * 8)).sqrt())
  body = inside(rays - 3, pixel_size * 2)
  outline = max(1 - inside(rays + 1, pixel_size * 2), line_cover(abs(radius - 21), 2, pixel_size))
  brass = tint(colors.paper, colors.gold, (away + vec2(5, 5)).length() / 20)
  glow = saturate(1 - radius / glow_radius).powi(2)
  tint(brass, colors.umber, outline * body * 0.8).with_alpha(max(body, glow))
}
