// The pot of ink, which is drawn as a glass bottle in one of the rosettes.
import shading { Rgb, Vec2, abs, fract, mix, sin, smoothstep, vec2 }
import ./banknote { inside, window_radius }
import ./colors { tint }
import ./engraver { Engraver }
import ./plate { supply }
import ./strokes { line_cover }

// Where the ink's surface is when the pot is empty, and when it's full.
const bottom: F32 = 68
const brim: F32 = -40

// `full` and `kept_back` are shares of all the ink.
pub data Inkpot { full: F32, kept_back: F32 }

pub fn Inkpot.of(engraver: Engraver) -> Inkpot {
  Inkpot {
    full: F32(engraver.plate.pot) / F32(supply),
    kept_back: F32(supply - engraver.allowance) / F32(supply),
  }
}

// `at` is measured from the rosette's center.
pub fn Inkpot.over(self, under: Rgb, at: Vec2, pixel_size: F32) -> Rgb {
  if at.length() > window_radius - 3 { return under }
  glass = min(
    box(at - vec2(0, 14), vec2(68, 63), 24),
    min(box(at + vec2(0, 62), vec2(26, 18), 2), box(at + vec2(0, 82), vec2(36, 8), 6)),
  )
  in_glass = inside(glass, pixel_size)
  ruling = line_cover(
    abs(fract(at.y / 5) - 0.5) * 5,
    mix(0.7, 2.2 * smoothstep(0, 80, at.x), in_glass),
    pixel_size,
  )
  outline = line_cover(abs(glass), 3.5, pixel_size)
  bottle = tint(under, colors.deep_green, ruling + outline)
  tint(tint(bottle, colors.ink, @ink_at(at, pixel_size)), colors.wet_ink, @mark_at(at, pixel_size))
}

fn Inkpot.ink_at(self, at: Vec2, pixel_size: F32) -> F32 {
  // The ripples move only while ink is being drawn or returned.
  surface = mix(bottom, brim, @full) + sin(at.x / 13 + @full * 150) * min(@full * 30, 1.8)
  hollow = box(at - vec2(0, 14), vec2(59, 54), 16)
  gleam = inside(box(at - vec2(-44, 12), vec2(3, 34), 3), pixel_size)
  inside(max(hollow, surface - at.y), pixel_size) * (1 - gleam * 0.75)
}

// A red line shows how much of the ink is being kept back.
fn Inkpot.mark_at(self, at: Vec2, pixel_size: F32) -> F32 {
  if @kept_back <= 0 { return 0 }
  inside(box(at - vec2(0, mix(bottom, brim, @kept_back)), vec2(80, 2.5), 2), pixel_size)
}

// The signed distance from a rectangle that has round corners.
fn box(at: Vec2, half_size: Vec2, corner: F32) -> F32 {
  beyond = at.abs() - half_size + corner
  beyond.max(Vec2.zero()).length() + min(max(beyond.x, beyond.y), 0) - corner
}
