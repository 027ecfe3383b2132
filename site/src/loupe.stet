// A magnifying glass. What it shows is drawn afresh at its own scale, so the lines stay sharp.
import gpu
import graphics { RenderPass, Texture }
import shading { Camera2d, Quad, Rgba, Vec2, abs, smoothstep, vec2 }
import ./banknote { inside }
import ./colors { tint }

pub const radius: F32 = 190
const power: F32 = 4
const rim: F32 = 11
const shadow: F32 = 44

// The part of the note that's under a loupe.
pub fn camera_at(center: Vec2) -> Camera2d {
  Camera2d { top_left: center - radius / power, size: vec2(radius, radius) * 2 / power }
}

// `view` is a picture of what camera_at sees.
pub fn draw(edit pass: RenderPass, center: Vec2, view: Texture, pixel_size: F32) {
  pass.draw_quads(
    gpu.Buffer.of([center]),
    :alpha,
    at => Quad.square(at, radius + rim + shadow),
    (pixel, at) => color_at(pixel.position_2d() - at, view, pixel_size),
  )
}

fn color_at(away: Vec2, view: Texture, pixel_size: F32) -> Rgba {
  beyond = away.length() - radius
  seen = view.sample(away / radius / 2 + 0.5).rgb()
  glass = tint(seen, colors.umber, smoothstep(-30, 10, beyond) * 0.35)
  brass = tint(
    colors.gold,
    colors.umber,
    abs(beyond / rim - 0.45) * 1.1 + (away.x + away.y) / radius * 0.2,
  )
  body = inside(beyond - rim, pixel_size)
  cast = smoothstep(radius + shadow - 8, radius, (away - vec2(8, 12)).length()) * 0.7
  colors.ink.mix(brass, body).mix(glass, inside(beyond, pixel_size)).with_alpha(max(body, cast))
}
