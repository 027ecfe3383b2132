// Puts the clay and the ink on the blank note.
import graphics { Texture }
import shading { Rgb, Rgba, Vec2, smoothstep }
import ./banknote { inside, window_radius }
import ./colors { tint }
import ./oval { plate_size }

// The oval has the engraving, over a wash that shows the clay. `ink` is as Strokes.draw left it.
pub fn with_engraving(
  under: Rgb,
  at: Vec2,
  shade: Texture,
  wash: F32,
  ink: Rgba,
  pixel_size: F32,
) -> Rgb {
  in_oval = inside(oval.distance(at), pixel_size)
  washed = tint(under, clay_at(shade, at), wash * in_oval)
  tint(washed, tint(colors.ink, colors.wet_ink, ink.g), ink.r * in_oval)
}

// A rosette has a small copy of the bare clay. `away` is measured from its center.
pub fn with_model(under: Rgb, away: Vec2, shade: Texture, pixel_size: F32) -> Rgb {
  model = clay_at(shade, oval.center + away * (440 / window_radius))
  under.mix(model, inside(away.length() - window_radius + 4, pixel_size))
}

fn clay_at(shade: Texture, at: Vec2) -> Rgb {
  darkness = shade.sample(at / plate_size).r
  tint(
    tint(colors.paper, colors.clay, darkness * 1.3),
    colors.umber,
    smoothstep(0.45, 1.1, darkness),
  )
}
