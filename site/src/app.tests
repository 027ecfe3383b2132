import test_tabs { BrowserTab, css, open_blank_tab, open_tab, wait }

with test_tabs

// Drawing is slow in a test, so it's off until `look` asks for a picture.
fn open_bench(width: Int = 1100, height: Int = 720) -> BrowserTab {
  tab = open_blank_tab()
  tab.add_gpu()
  tab.resize(width, height)
  tab.visit("/")
  tab.set_frame_rate(15)
  look(tab)
  tab
}

fn look(tab: BrowserTab) {
  tab.set_gpu_drawing(true)
  wait(200ms)
  tab.set_gpu_drawing(false)
}

// Where a place on the plate should be on the canvas.
fn pixel_of(tab: BrowserTab, x: F64, y: F64) -> (F64, F64) {
  box = tab.bounding_box(css("canvas"))
  if box.width > box.height {
    ((x + 420) * box.width / 1800, (y + 50) * box.width / 1800)
  } else {
    (x * box.width / 960, (y + 170) * box.width / 960)
  }
}

fn brightness_at(tab: BrowserTab, x: F64, y: F64) -> Int {
  (across, down) = pixel_of(tab, x, y)
  tab.color_at(css("canvas"), across, down).g
}

test "a browser with no GPU is told what it needs" {
  tab = open_tab("/")
  wait(50ms)
  expect tab.is_visible("This page needs a browser that has WebGPU.")
}

test "the clay is lit from the upper left" {
  set_time_limit(20m)
  tab = open_bench()
  expect brightness_at(tab, 320, 290) > brightness_at(tab, 575, 600) + 40
}

// The darkest of a short column of places, which is long enough to cross a line.
fn darkest_near(tab: BrowserTab, x: F64, y: F64) -> Int {
  List.filled_by(8, k => brightness_at(tab, x, y + F64(k))).min() else panic("no places")
}

test "lines appear, and are heavier in the shade than in the light" {
  set_time_limit(20m)
  tab = open_bench()
  expect darkest_near(tab, 575, 600) > 115
  tab.click("Engrave")  // Any touch ends the tour.
  wait(36s)
  look(tab)
  expect tab.is_visible("The print is finished")
  expect darkest_near(tab, 575, 600) < 70
  expect darkest_near(tab, 320, 290) > 150
}

fn point_at(tab: BrowserTab, x: F64, y: F64) {
  (across, down) = pixel_of(tab, x, y)
  tab.point_at(css("canvas"), across, down)
}

fn hold_at(tab: BrowserTab, x: F64, y: F64, time: Duration) {
  point_at(tab, x, y)
  tab.pointer_down()
  wait(time)
  tab.pointer_up()
}

test "a hill rises under the pointer, and its shade changes sides with the lamp" {
  set_time_limit(20m)
  tab = open_bench()
  tab.click("Wipe")
  hold_at(tab, 770, 620, 1500ms)
  look(tab)
  expect tab.is_visible("Hold or drag to raise a hill.")
  expect tab.is_visible("The plate is bare. Choose Engrave, and tap it.")
  expect brightness_at(tab, 750, 600) > brightness_at(tab, 790, 640) + 20

  tab.click("Lamp")
  hold_at(tab, 880, 880, 100ms)
  look(tab)
  expect brightness_at(tab, 790, 640) > brightness_at(tab, 750, 600) + 20
}

test "the note has its border, its frame and a model of the clay, on a wide screen or a tall one" {
  set_time_limit(20m)
  tab = open_bench()
  expect darkest_near(tab, 0, -32) < 110 and brightness_at(tab, 0, -45) > 220
  expect darkest_near(tab, 480, -16) < 110
  expect brightness_at(tab, -200, 430) > brightness_at(tab, -133, 512) + 60

  tab.resize(500, 900)
  look(tab)
  expect darkest_near(tab, 300, -152) < 130 and brightness_at(tab, 300, -166) > 220
  expect brightness_at(tab, 181, 1038) > brightness_at(tab, 230, 1099) + 60
  expect not tab.overflows_horizontally(css("html"))
}

// How much more red than blue a place has. That's high for gold and for wet ink.
fn warmth_at(tab: BrowserTab, x: F64, y: F64) -> Int {
  (across, down) = pixel_of(tab, x, y)
  color = tab.color_at(css("canvas"), across, down)
  color.r - color.b
}

test "the lamp is drawn where it's dragged, and the brush's ring is round the pointer" {
  set_time_limit(20m)
  tab = open_bench()
  expect warmth_at(tab, 146, 186) > 150 and warmth_at(tab, 1011, 811) < 60

  point_at(tab, 135, 175)
  tab.pointer_down()
  point_at(tab, 1000, 800)
  tab.pointer_up()
  tab.type("Brush", "50")
  point_at(tab, -200, 150)
  look(tab)
  expect warmth_at(tab, 146, 186) < 60 and warmth_at(tab, 1011, 811) > 150
  expect warmth_at(tab, -200, 100) > 70 and warmth_at(tab, -200, 60) < 60
}

test "the pot goes down as far as the allowance, and is full again when the plate is wiped" {
  set_time_limit(20m)
  tab = open_bench()
  expect tab.is_visible("A few telling strokes")
  tab.type("Ink to spend", "20")
  wait(16s)
  look(tab)
  expect tab.is_visible("The ink is spent")
  expect tab.texts(css(".ledger span")) == ["80% in the pot", "20% on the plate"]
  expect brightness_at(tab, 1100, 450) > 200 and brightness_at(tab, 1100, 475) < 60
  expect warmth_at(tab, 1100, 461.6) > 100

  tab.click("Wipe")
  look(tab)
  expect tab.texts(css(".ledger span")) == ["100% in the pot", "0% on the plate"]
  expect tab.is_visible("Line № 00000") and brightness_at(tab, 1100, 450) < 60
}

test "the loupe shows her eye four times as far from its center" {
  set_time_limit(20m)
  tab = open_bench()
  tab.click("Wipe")
  tab.click("Loupe")
  expect brightness_at(tab, 312, 444) > 200

  point_at(tab, 312, 364)
  look(tab)
  expect brightness_at(tab, 312, 444) < 140
  expect warmth_at(tab, 312, 169) > 150
}
