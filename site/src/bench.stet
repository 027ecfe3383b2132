// The page's state. It passes input to the world, steps it 60 times a second, and has it drawn.
import browser
import gpu
import graphics
import shading { Vec2, saturate, vec2 }
import ./controls
import ./layout
import ./press { Press }
import ./print_file
import ./report { Report }
import ./world { Input, World }

const step_ms = 1000.0 / 60.0

// These wait for the next frame, and are then carried out in order.
type Request = input(Input) | save | open(file: List<u8>?)

var screen: HTMLCanvasElement? = none
var requests: List<Request> = []
var held_by: Int? = none
pub var has_gpu: Bool? = none
pub var latest = Report {}
pub var is_file_refused = false

// A new GPU needs a new Press, even if no frame went by while the old one was gone.
var gpus_lost = 0

pub fn attach_canvas(canvas: HTMLCanvasElement) { @screen = canvas }

// With no GPU, nobody can see what they're doing. But a brush that has been let go has to stop.
pub fn send(input: Input) {
  if @has_gpu == true or input is :release { @requests.push(:input(input)) }
}

pub fn save() { @requests.push(:save) }

// Of several files that are dropped together, only the first is opened.
pub action open(files: List<File>) {
  queue if running

  file = files.first() else return
  is_too_large = Files.size(file) > print_file.greatest_size
  contents = if is_too_large { none } else { await Files.read_bytes(file) }
  @requests.push(:open(contents))
}

pub fn dismiss_refusal() { @is_file_refused = false }

// Only one finger holds the tool at a time, or the brush would leap between them.
pub fn pointer_down(event: PointerEvent) {
  if event.button != 0 or is_second_finger(event) { return }
  @held_by = event.id
  dismiss_refusal()
  send(:press(place_of(event)))
}

pub fn pointer_move(event: PointerEvent) {
  if not is_second_finger(event) { send(:move(place_of(event))) }
}

pub fn pointer_up(event: PointerEvent) {
  if @held_by != event.id { return }
  @held_by = none
  send(:release)
}

pub fn pointer_leave(event: PointerEvent) {
  if not is_second_finger(event) { send(:leave) }
}

fn is_second_finger(event: PointerEvent) -> Bool { @held_by is some(id) and id != event.id }

// A drag can leave the canvas, but this stays on it so that the lamp can't be lost.
fn place_of(event: PointerEvent) -> Vec2 {
  uv = vec2(F32(event.x / max(event.width, 1.0)), F32(event.y / max(event.height, 1.0)))
  layout.fitting(event.width, event.height).place_at(uv.map(saturate))
}

// A browser may take its GPU away, as after a long sleep, and then have none for a while.
task find_gpu {
  loop {
    @has_gpu = await gpu.start()
    if @has_gpu == true {
      await gpu.lost()
      @has_gpu = none
      @gpus_lost += 1
    }

    await sleep(2s)
  }
}

task play {
  run while @screen is some(canvas)

  var world = World()
  loop {
    _ = await Window.next_frame()
    if @has_gpu == true {
      await play_until_gpu_is_lost(edit world, canvas)
    } else if not @requests.is_empty() {
      // Her work can still be saved while the GPU is away.
      carry_out_requests(edit world)
      @latest = Report.of(world)
    }
  }
}

fn carry_out_requests(edit world: World) {
  world.set(controls.settings)
  for request in replace(edit @requests, []) {
    match request {
      :input(input) => world.handle(input)
      :save => Files.download(
        Files.from_bytes(print_file.name, "image/svg+xml", print_file.file_of(world.save()))
      )
      :open(file) => {
        @is_file_refused =
          not world.open(if file is some(contents) { print_file.work_in(contents) } else { none })
        controls.show_settings(world.settings)
      }
    }
  }
}

fn play_until_gpu_is_lost(edit world: World, canvas: HTMLCanvasElement) {
  lost_before = @gpus_lost
  var press = Press(world)
  var last_frame = await Window.next_frame(), unspent = step_ms / 4.0
  loop {
    now = await Window.next_frame()
    if @gpus_lost != lost_before { return }

    graphics.resize_to_display(canvas)
    world.set_note(layout.fitting(F64(canvas.width), F64(canvas.height)))
    carry_out_requests(edit world)

    // Steps are all the same length. A hidden tab gets no frames, so the gap is limited.
    unspent = min(unspent + now - last_frame, 4.25 * step_ms)
    last_frame = now
    steps = (unspent / step_ms).to_int_clamped(0, 4)
    unspent -= F64(steps) * step_ms
    world.step(steps)

    @latest = Report.of(world)
    press.print(world, canvas)
  }
}
