// Puts the clay and the ink on the blank note, for each frame that the GPU draws.
import graphics { Texture }
import shading { Rgb, Rgba, Vec2, smoothstep }
import ./banknote { inside, window_radius }
import ./colors { tint }
import ./inkpot { Inkpot }
import ./layout { Layout }
import ./oval { plate_size }

// What a frame shows, apart from what's in its textures.
pub data Scene { note: Layout, pot: Inkpot, wash: F32, now: F32 }

// `blank` is the color of the blank note at this place, and `ink` is what Strokes.draw left there.
pub fn Scene.color_at(
  self,
  at: Vec2,
  blank: Rgb,
  ink: Rgba,
  shade: Texture,
  pixel_size: F32,
) -> Rgb {
  in_oval = inside(oval.distance(at), pixel_size)
  washed = tint(blank, clay_at(shade, at), @wash * in_oval)
  engraved = tint(washed, tint(colors.ink, colors.wet_ink, ink.g), ink.r * in_oval)
  with_pot = @pot.over(engraved, (at - @note.pot) / @note.rosette_scale, pixel_size)
  with_model(with_pot, (at - @note.model) / @note.rosette_scale, shade, pixel_size)
}

// A rosette has a small copy of the bare clay. `away` is measured from its center.
fn with_model(under: Rgb, away: Vec2, shade: Texture, pixel_size: F32) -> Rgb {
  model = clay_at(shade, oval.center + away * (440 / window_radius))
  under.mix(model, inside(away.length() - window_radius + 4, pixel_size))
}

fn clay_at(shade: Texture, at: Vec2) -> Rgb {
  darkness = shade.sample(at / plate_size).r
  tint(
    tint(colors.paper, colors.clay, darkness * 1.3),
    colors.umber,
    smoothstep(0.45, 1.1, darkness),
  )
}
