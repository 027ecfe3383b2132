// Draws the world, and keeps the GPU's copies of it up to date.
import browser
import gpu
import graphics { Extent, Frame, Texture, create_writable_texture }
import shading { Camera2d, Vec2, gray, transparent, vec2 }
import ./banknote
import ./colors
import ./inkpot { Inkpot }
import ./layout { Layout }
import ./light
import ./marks
import ./oval { plate_size }
import ./picture
import ./relief { Clay, surface_at }
import ./strokes { Strokes }
import ./world { World }

const shade_pixels = 480

pub type Press {
  clay: gpu.Buffer<Clay>,
  relief_version: Int,
  strokes: Strokes,
  blank: Texture? = none,
}

pub fn Press.new(world: World) -> Press {
  Press {
    clay: gpu.Buffer.of(world.design.relief.cells),
    relief_version: world.relief_version,
    strokes: Strokes(),
  }
}

pub fn Press.print(edit self, world: World, canvas: HTMLCanvasElement) {
  @catch_up(world)
  var frame = Frame.new(canvas)
  note = layout.fitting(F64(frame.width), F64(frame.height))
  (pixel_size, wash) = (note.camera.size.y / F32(frame.height), world.wash)
  blank = @blank_note(note, frame.width, frame.height)
  shade = @draw_shade(edit frame, world.design.lamp)
  ink = @draw_ink(edit frame, note.camera, F32(world.now))
  pot = Inkpot.of(world.engraver)
  frame.render_to_screen(colors.paper, (edit pass) => {
    pass.camera = note.camera
    pass.fill(pixel => {
      at = pixel.position_2d()
      var color = blank.sample(pixel.uv).rgb()
      color = picture.with_engraving(color, at, shade, wash, ink.sample(pixel.uv), pixel_size)
      color = pot.over(color, (at - note.pot) / note.rosette_scale, pixel_size)
      picture.with_model(color, (at - note.model) / note.rosette_scale, shade, pixel_size)
    })

    marks.draw(edit pass, world, pixel_size)
  })
}

// The lathe work is slow to draw, so it's kept until the canvas changes size.
fn Press.blank_note(edit self, note: Layout, width: Extent, height: Extent) -> Texture {
  if @blank is some(kept) and kept.width == width and kept.height == height { return kept }
  pixels = vec2(F32(width), F32(height))
  fresh = create_writable_texture(width, height)
  fresh.fill((column, row) => {
    uv = vec2(F32(column) + 0.5, F32(row) + 0.5) / pixels
    banknote.color_at(note.place_at(uv), note, note.camera.size.y / pixels.y).opaque()
  })

  @blank = fresh
  fresh
}

fn Press.catch_up(edit self, world: World) {
  if @relief_version != world.relief_version {
    @clay = gpu.Buffer.of(world.design.relief.cells)
    @relief_version = world.relief_version
  }

  @strokes.catch_up(world.engraver.plate)
}

fn Press.draw_ink(self, edit frame: Frame, camera: Camera2d, now: F32) -> Texture {
  pixel_size = camera.size.y / F32(frame.height)
  frame.render_to_texture(
    frame.width,
    frame.height,
    transparent,
    format: :rg16_float,
    (edit pass) => {
      pass.camera = camera
      @strokes.draw(edit pass, now, pixel_size)
    },
  )
}

// A picture of how dark the relief is, all over the plate.
fn Press.draw_shade(self, edit frame: Frame, lamp: Vec2) -> Texture {
  toward_lamp = light.toward(lamp)
  frame.render_to_texture(shade_pixels, shade_pixels, transparent, format: :r8, (edit pass) => {
    pass.camera = Camera2d { top_left: Vec2.zero(), size: vec2(plate_size, plate_size) }
    pass.fill(pixel => {
      (cells, at) = (@clay.items(), pixel.position_2d())
      gray(light.darkness(cells, at, surface_at(cells, at), toward_lamp))
    })
  })
}
