// Draws the world, and keeps the GPU's copies of it up to date.
import browser
import gpu
import graphics { Extent, Frame, Texture, create_writable_texture }
import shading { Camera2d, Vec2, gray, transparent, vec2 }
import ./banknote
import ./colors
import ./inkpot { Inkpot }
import ./layout { Layout }
import ./light
import ./loupe
import ./marks
import ./oval { plate_size }
import ./scene { Scene }
import ./relief { Clay, surface_at }
import ./strokes { Strokes }
import ./world { World }

const shade_pixels = 480

pub type Press {
  clay: gpu.Buffer<Clay>,
  relief_version: Int,
  strokes: Strokes,
  blank: Texture? = none,
}

pub fn Press.new(world: World) -> Press {
  Press {
    clay: gpu.Buffer.of(world.design.relief.cells),
    relief_version: world.relief_version,
    strokes: Strokes(),
  }
}

pub fn Press.print(edit self, world: World, canvas: HTMLCanvasElement) {
  @catch_up(world)
  var frame = Frame.new(canvas)
  note = world.note
  pixel_size = note.camera.size.y / F32(frame.height)
  scene = Scene { note, pot: Inkpot.of(world.engraver), wash: world.wash, now: F32(world.now) }
  blank = @blank_note(note, frame.width, frame.height)
  shade = @draw_shade(edit frame, world.design.lamp)
  (ink_width, ink_height) = ink_size(frame)
  ink = @draw_ink(edit frame, ink_width, ink_height, note.camera, scene.now)
  loupe_at = if world.settings.tool == :loupe { world.pointer } else { none }
  close_up = loupe_at.map(at => @draw_close_up(edit frame, at, scene, shade))

  frame.render_to_screen(colors.paper, (edit pass) => {
    pass.camera = note.camera
    pass.fill(pixel => {
      (paper, lines) = (blank.sample(pixel.uv).rgb(), ink.sample(pixel.uv))
      scene.color_at(pixel.position_2d(), paper, lines, shade, pixel_size)
    })

    marks.draw(edit pass, world, pixel_size)
    if loupe_at is some(at) and close_up is some(seen) {
      loupe.draw(edit pass, at, seen, pixel_size)
    }

    // The lamp goes last, so that nothing hides it.
    marks.draw_lamp(edit pass, world, pixel_size)
  })
}

fn Press.draw_close_up(
  self,
  edit frame: Frame,
  center: Vec2,
  scene: Scene,
  shade: Texture,
) -> Texture {
  side = (2 * loupe.radius / scene.note.camera.size.y * F32(frame.height)).to_int_clamped(1, 2048)
  camera = loupe.camera_at(center)
  pixel_size = camera.size.y / F32(side)
  ink = @draw_ink(edit frame, side, side, camera, scene.now)
  frame.render_to_texture(side, side, transparent, (edit pass) => {
    pass.camera = camera
    pass.fill(pixel => {
      at = pixel.position_2d()
      paper = banknote.color_at(at, scene.note, pixel_size)
      scene.color_at(at, paper, ink.sample(pixel.uv), shade, pixel_size)
    })
  })
}

// The lathe work is slow to draw, so it's kept until the canvas changes size.
fn Press.blank_note(edit self, note: Layout, width: Extent, height: Extent) -> Texture {
  if @blank is some(kept) and kept.width == width and kept.height == height { return kept }
  pixels = vec2(F32(width), F32(height))
  fresh = create_writable_texture(width, height)
  fresh.fill((column, row) => {
    uv = vec2(F32(column) + 0.5, F32(row) + 0.5) / pixels
    banknote.color_at(note.place_at(uv), note, note.camera.size.y / pixels.y).opaque()
  })

  @blank = fresh
  fresh
}

fn Press.catch_up(edit self, world: World) {
  if @relief_version != world.relief_version {
    @clay = gpu.Buffer.of(world.design.relief.cells)
    @relief_version = world.relief_version
  }

  @strokes.catch_up(world.engraver.plate)
}

// On a small canvas, neighboring lines would share pixels and the shadows would turn gray. So there
// the ink is drawn at twice the size.
fn ink_size(frame: Frame) -> (Extent, Extent) {
  scale = if max(frame.width, frame.height) < 1500 { 2 } else { 1 }
  (frame.width * scale, frame.height * scale)
}

fn Press.draw_ink(
  self,
  edit frame: Frame,
  width: Extent,
  height: Extent,
  camera: Camera2d,
  now: F32,
) -> Texture {
  frame.render_to_texture(width, height, transparent, format: :rg16_float, (edit pass) => {
    pass.camera = camera
    @strokes.draw(edit pass, now, camera.size.y / F32(height))
  })
}

// A picture of how dark the relief is, all over the plate.
fn Press.draw_shade(self, edit frame: Frame, lamp: Vec2) -> Texture {
  toward_lamp = light.toward(lamp)
  frame.render_to_texture(shade_pixels, shade_pixels, transparent, format: :r8, (edit pass) => {
    pass.camera = Camera2d { top_left: Vec2.zero(), size: vec2(plate_size, plate_size) }
    pass.fill(pixel => {
      (cells, at) = (@clay.items(), pixel.position_2d())
      gray(light.darkness(cells, at, surface_at(cells, at), toward_lamp))
    })
  })
}
