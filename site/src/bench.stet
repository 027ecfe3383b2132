// The page's state. It passes input to the world, steps it 60 times a second, and has it drawn.
import browser
import gpu
import graphics
import ./press { Press }
import ./world { World }

const step_ms = 1000.0 / 60.0

var screen: HTMLCanvasElement? = none
pub var has_gpu: Bool? = none

// A new GPU needs a new Press, even if no frame went by while the old one was gone.
var gpus_lost = 0

pub fn show_on(canvas: HTMLCanvasElement) { @screen = canvas }

// A browser may take its GPU away, as after a long sleep, and then have none for a while.
task find_gpu {
  loop {
    @has_gpu = await gpu.start()
    if @has_gpu == true {
      await gpu.lost()
      @has_gpu = none
      @gpus_lost += 1
    }

    await sleep(2s)
  }
}

task play {
  run while @screen is some(canvas)

  var world = World()
  loop {
    _ = await Window.next_frame()
    if @has_gpu == true { await play_until_gpu_is_lost(edit world, canvas) }
  }
}

fn play_until_gpu_is_lost(edit world: World, canvas: HTMLCanvasElement) {
  lost_before = @gpus_lost
  var press = Press(world)
  var last_frame = await Window.next_frame(), unspent = step_ms / 4.0
  loop {
    now = await Window.next_frame()
    if @gpus_lost != lost_before { return }

    // Steps are all the same length. A hidden tab gets no frames, so the gap is limited.
    unspent = min(unspent + now - last_frame, 4.25 * step_ms)
    last_frame = now
    while unspent >= step_ms {
      world.step()
      unspent -= step_ms
    }

    graphics.resize_to_display(canvas)
    press.print(world, canvas)
  }
}
