// The blank note: its paper, and the lathe work that's printed on it before the engraver begins.
import math { tau }
import shading { Rgb, Vec2, abs, cos, fract, mix, noise, sin, smoothstep, sqrt, vec2 }
import ./colors { tint }
import ./layout { Layout }
import ./oval
import ./strokes { line_cover }

const threads = 5

// The clear circle in the middle of a rosette, before the layout scales it.
pub const window_radius: F32 = 116

pub fn color_at(at: Vec2, note: Layout, pixel_size: F32) -> Rgb {
  paper = paper_at(at)
  var color = tint(paper, iris(at), ground_pattern(at, pixel_size) * 0.5)
  color = with_edging(color, paper, at, note, pixel_size)
  for center in [note.model, note.pot] {
    color = with_rosette(
      color,
      paper,
      (at - center) / note.rosette_scale,
      pixel_size / note.rosette_scale,
    )
  }

  with_frame(color, paper, at, pixel_size)
}

// 1 where a signed distance is negative and 0 where it's positive, with a smooth edge.
pub fn inside(distance: F32, pixel_size: F32) -> F32 {
  smoothstep(pixel_size * 0.8, pixel_size * -0.8, distance)
}

fn paper_at(at: Vec2) -> Rgb {
  age = noise(at / 170) * 0.05 + noise(at / 37) * 0.02 + noise(at * vec2(0.2, 0.7)) * 0.025
  tint(colors.paper, colors.clay, age)
}

// The ground's ink shades from one color into another, as printers do to defeat forgers.
fn iris(at: Vec2) -> Rgb {
  colors.rose.mix(colors.green, smoothstep(380, 860, (at - oval.center).length()))
}

fn ground_pattern(at: Vec2, pixel_size: F32) -> F32 {
  away = at - oval.center
  ripple = sin(away.y.atan2(away.x) * 48) * 9
  ring_distance = min(to_ring(away.length() + ripple), to_ring(away.length() - ripple))
  line_cover(ring_distance, 0.7, pixel_size)
}

fn to_ring(radius: F32) -> F32 { abs(fract(radius / 11) - 0.5) * 11 }

// Sine waves that are plaited into a band. `phase` runs along it, by `pitch` for each unit.
fn plait(across: F32, half_width: F32, phase: F32, pitch: F32, pixel_size: F32) -> F32 {
  var nearest: F32 = 1000
  for k in 0..threads {
    angle = phase + F32(k) * tau / F32(threads)
    slope = half_width * pitch * cos(angle)
    nearest = min(nearest, abs(across - half_width * sin(angle)) / sqrt(1 + slope * slope))
  }

  line_cover(nearest, 1.15, pixel_size)
}

// A dark band with a white plait in it, and a rule on each side.
fn with_band(
  under: Rgb,
  paper: Rgb,
  across: F32,
  half_width: F32,
  along: F32,
  pixel_size: F32,
) -> Rgb {
  outside = abs(across) - half_width
  swelling = (half_width - 3) * (0.8 + 0.2 * cos(along * 0.08))
  band = inside(outside, pixel_size) * (1 - plait(across, swelling, along * 0.12, 0.12, pixel_size))
  cleared = under.mix(paper, inside(outside - 5, pixel_size))
  tint(cleared, colors.deep_green, band + line_cover(abs(outside - 4), 1.6, pixel_size))
}

// The band that runs round the edge of the note.
fn with_edging(under: Rgb, paper: Rgb, at: Vec2, note: Layout, pixel_size: F32) -> Rgb {
  // This is measured from the nearest corner, so the sides meet there in a miter.
  inset = note.camera.size / 2 - (at - note.place_at(vec2(0.5, 0.5))).abs()
  (across, along) = (min(inset.x, inset.y) - 36, max(inset.x, inset.y) - 36)
  with_band(if across < 0 { paper } else { under }, paper, across, 18, along, pixel_size)
}

fn with_frame(under: Rgb, paper: Rgb, at: Vec2, pixel_size: F32) -> Rgb {
  away = (at - oval.center) / oval.radii
  across = oval.distance(at) - 17
  with_band(
    if across < 0 { paper } else { under },
    paper,
    across,
    13,
    away.y.atan2(away.x) * 450,
    pixel_size,
  )
}

fn with_rosette(under: Rgb, paper: Rgb, away: Vec2, pixel_size: F32) -> Rgb {
  (radius, angle) = (away.length(), away.y.atan2(away.x))
  if radius > 200 { return under }
  petal = cos(angle * 12)
  rim = 182 + petal * 8
  outer = plait(
    radius - mix(138, rim, 0.5),
    (rim - 138) / 2,
    angle * 24,
    24 / max(radius, window_radius),
    pixel_size,
  )
  inner = plait(
    radius - 137 + petal * 3,
    17 - petal * 3,
    angle * 24,
    24 / max(radius, window_radius),
    pixel_size,
  )
  ring = line_cover(abs(radius - window_radius), 3.5, pixel_size)
  cleared = under.mix(paper, inside(radius - rim - 4, pixel_size))
  tint(tint(cleared, colors.rose, inner * 1.2), colors.deep_green, outer + ring)
}
