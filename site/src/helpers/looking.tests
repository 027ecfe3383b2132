// Helpers for the tests of the page. They point at the note and read its colors in the plate's own
// units, and save and open its files.
import test_tabs { BoundingBox, BrowserTab, css, open_blank_tab, wait }

// Drawing is slow in a test, so it's off until `look` asks for a picture.
pub fn open_page(width: Int = 1100, height: Int = 720) -> BrowserTab {
  tab = open_blank_tab()
  tab.add_gpu()
  tab.resize(width, height)
  tab.visit("/")
  tab.set_frame_rate(15)
  look(tab)
  tab
}

pub fn look(tab: BrowserTab) {
  tab.set_gpu_drawing(true)
  wait(200ms)
  tab.set_gpu_drawing(false)
}

// Where a place on the plate should be on the canvas.
fn pixel_of(tab: BrowserTab, x: F64, y: F64) -> (F64, F64) {
  box = tab.bounding_box(css("canvas"))
  if box.width > box.height {
    ((x + 420) * box.width / 1800, (y + 50) * box.width / 1800)
  } else {
    (x * box.width / 960, (y + 170) * box.width / 960)
  }
}

pub fn brightness_at(tab: BrowserTab, x: F64, y: F64) -> Int {
  (across, down) = pixel_of(tab, x, y)
  tab.color_at(css("canvas"), across, down).g
}

// The darkest of a short column of places, which is long enough to cross a line.
pub fn darkest_near(tab: BrowserTab, x: F64, y: F64) -> Int {
  List.filled_by(8, k => brightness_at(tab, x, y + F64(k))).min() else panic("no places")
}

pub fn point_at(tab: BrowserTab, x: F64, y: F64) {
  (across, down) = pixel_of(tab, x, y)
  tab.point_at(css("canvas"), across, down)
}

pub fn hold_at(tab: BrowserTab, x: F64, y: F64, time: Duration) {
  point_at(tab, x, y)
  tab.pointer_down()
  wait(time)
  tab.pointer_up()
}

pub fn finger_down_at(tab: BrowserTab, x: F64, y: F64, finger: Int) {
  (across, down) = pixel_of(tab, x, y)
  tab.finger_down(css("canvas"), across, down, finger: finger)
}

pub fn finger_move_to(tab: BrowserTab, x: F64, y: F64, finger: Int) {
  (across, down) = pixel_of(tab, x, y)
  tab.finger_move(css("canvas"), across, down, finger: finger)
}

// How much more red than blue a place has. That's high for gold and for wet ink.
pub fn warmth_at(tab: BrowserTab, x: F64, y: F64) -> Int {
  (across, down) = pixel_of(tab, x, y)
  color = tab.color_at(css("canvas"), across, down)
  color.r - color.b
}

// On flat clay a contour runs through (479, 477.7), and they're all 5.58 units above each other.
fn contour_y(x: F64, lines_down: F64) -> F64 { 477.7 - (x - 479) * 0.3888 + lines_down * 5.579 }

// How many of 40 places along a contour pass a test.
pub fn count_along(from_x: F64, to_x: F64, lines_down: F64, passes: fn(F64, F64) -> Bool) -> Int {
  List
    .filled_by(40, k => from_x + (to_x - from_x) * F64(k) / 40)
    .count(x => passes(x, contour_y(x, lines_down)))
}

pub fn is_wet(tab: BrowserTab, x: F64, y: F64) -> Bool {
  warmth_at(tab, x, y) > 90 and brightness_at(tab, x, y) < 130
}

// A test can't read the colors of the whole page. So this asks whether any words reach the lamp's
// disc, other than in a layer that has a hole there.
pub fn lettering_covers_lamp(tab: BrowserTab, x: F64, y: F64) -> Bool {
  (across, down) = pixel_of(tab, x, y)
  (note, radius) = (tab.bounding_box(css("canvas")), pixel_of(tab, x + 21, y).0 - across)
  disc = BoundingBox {
    x: note.x + across - radius,
    y: note.y + down - radius,
    width: 2 * radius,
    height: 2 * radius,
  }

  words = if has_hole_at(tab, x, y) {
    ".note > :not(canvas, .lettering)"
  } else {
    ".note :is(h1, p)"
  }

  tab.count(css(words)) > 0 and tab.bounding_boxes(css(words)).any(box => box.overlaps(disc))
}

pub fn has_hole_at(tab: BrowserTab, x: F64, y: F64) -> Bool {
  if tab.count(css(".lettering")) == 0 { return false }
  hole = hole_in_lettering(tab) else return false
  (hole.0 - x).abs() < 1 and (hole.1 - y).abs() < 1
}

pub fn hole_in_lettering(tab: BrowserTab) -> (F64, F64)? {
  style = try tab.attribute(css(".lettering"), "style")
  (try number_in(style, "--lamp-x:"), try number_in(style, "--lamp-y:"))
}

fn number_in(style: Str, property: Str) -> F64? {
  (try style.cut_text(property).1).cut(';').0.trim().to_float()
}

pub fn drag(tab: BrowserTab, from: (F64, F64), to: (F64, F64)) {
  point_at(tab, from.0, from.1)
  tab.pointer_down()
  point_at(tab, to.0, to.1)
  tab.pointer_up()
}

pub fn save(tab: BrowserTab) -> List<u8> {
  before = tab.downloads().size
  tab.click("Save")
  wait(200ms)
  downloads = tab.downloads()
  expect downloads.size == before + 1 and downloads[before].name == "engraving.svg"
  downloads[before].body
}

// A file is too large to print when a test fails.
pub fn saves_as(tab: BrowserTab, file: [u8]) -> Bool { save(tab) == file }

pub fn choose(tab: BrowserTab, file: [u8]) {
  tab.add_file("chosen.svg", "image/svg+xml", file)
  tab.type(css("input[type=file]"), "chosen.svg")
  wait(200ms)
}
