import test_tabs { BrowserTab, css, open_blank_tab, open_tab, wait }
import ./helpers/looking {
  brightness_at, count_along, darkest_near, drag, finger_down_at, finger_move_to, hold_at, is_wet,
  lettering_covers_lamp, look, open_page, point_at, warmth_at,
}

with test_tabs

test "a browser with no GPU is told what it needs" {
  set_time_limit(20m)
  tab = open_tab("/")
  wait(50ms)
  expect tab.is_visible("This page needs a browser that has WebGPU.")
}

test "the clay is lit from the upper left" {
  set_time_limit(20m)
  tab = open_page()
  expect brightness_at(tab, 320, 290) > brightness_at(tab, 575, 600) + 40
}

test "lines appear, and are heavier in the shade than in the light" {
  set_time_limit(20m)
  tab = open_page()
  expect darkest_near(tab, 575, 600) > 115
  tab.click("Engrave")  // Any touch ends the tour.
  wait(36s)
  look(tab)
  expect tab.is_visible("The print is finished")
  expect darkest_near(tab, 575, 600) < 70
  expect darkest_near(tab, 320, 290) > 150
}

test "a hill rises under the pointer, and its shade changes sides with the lamp" {
  set_time_limit(20m)
  tab = open_page()
  tab.click("Wipe")
  hold_at(tab, 770, 620, 1500ms)
  look(tab)
  expect tab.is_visible("Hold or drag to raise a hill.")
  expect tab.is_visible("The plate is bare. Choose Engrave, and tap it.")
  expect brightness_at(tab, 750, 600) > brightness_at(tab, 790, 640) + 20

  tab.click("Lamp")
  hold_at(tab, 880, 880, 100ms)
  look(tab)
  expect brightness_at(tab, 790, 640) > brightness_at(tab, 750, 600) + 20
}

test "the note has its edging, its frame and a model of the clay, on a wide screen or a tall one" {
  set_time_limit(20m)
  tab = open_page()
  expect darkest_near(tab, 0, -32) < 110 and brightness_at(tab, 0, -45) > 220
  expect darkest_near(tab, 480, -16) < 110
  expect brightness_at(tab, -200, 430) > brightness_at(tab, -133, 512) + 60

  tab.resize(500, 900)
  look(tab)
  expect darkest_near(tab, 300, -152) < 130 and brightness_at(tab, 300, -166) > 220
  expect brightness_at(tab, 181, 1038) > brightness_at(tab, 230, 1099) + 60
  expect not tab.overflows_horizontally(css("html"))
}

test "the lamp is drawn where it's dragged, and the brush's ring is round the pointer" {
  set_time_limit(20m)
  tab = open_page()
  expect warmth_at(tab, 146, 186) > 150 and warmth_at(tab, 1011, 811) < 60

  point_at(tab, 135, 175)
  tab.pointer_down()
  point_at(tab, 1000, 800)
  tab.pointer_up()
  tab.type("Brush", "50")
  point_at(tab, -200, 150)
  look(tab)
  expect warmth_at(tab, 146, 186) < 60 and warmth_at(tab, 1011, 811) > 150
  expect warmth_at(tab, -200, 100) > 70 and warmth_at(tab, -200, 60) < 60
}

test "no lettering covers the lamp on the title, the line number or the percentages" {
  set_time_limit(20m)
  tab = open_page()
  var lamp = (135.0, 175.0)
  for (x, y) in [(-150.0, 150.0), (1095.0, 100.0), (1000.0, 790.0), (135.0, 175.0)] {
    drag(tab, lamp, (x, y))
    look(tab)
    expect warmth_at(tab, x + 11, y + 11) > 150 and not lettering_covers_lamp(tab, x, y)
    lamp = (x, y)
  }
}

// The loupe follows the pointer, so it's over the lamp whenever she goes to pick that up.
test "the lamp is in plain sight all over a wide note or a tall one, even with the loupe" {
  set_time_limit(20m)
  tab = open_page()
  (left, top, width, height) = each((-420.0, -50.0, 1800.0, 1060.0), (0.0, -170.0, 960.0, 1500.0))
  if height > width { tab.resize(500, 900) }
  tab.click("Loupe")
  var lamp = (135.0, 175.0)
  for k in 0..36 {
    (x, y) = (left + width * (0.05 + 0.18 * F64(k % 6)), top + height * (0.05 + 0.18 * F64(k / 6)))
    drag(tab, lamp, (x, y))
    if k % 12 == 0 {
      look(tab)
      expect warmth_at(tab, x + 11, y + 11) > 150
    }

    wait(200ms)
    expect not lettering_covers_lamp(tab, x, y)
    lamp = (x, y)
  }
}

test "the pot goes down as far as the allowance, and is full again when the plate is wiped" {
  set_time_limit(20m)
  tab = open_page()
  expect tab.is_visible("A few telling strokes")
  tab.type("Ink to spend", "20")
  wait(16s)
  look(tab)
  expect tab.is_visible("The ink is spent")
  expect tab.texts(css(".ledger span")) == ["80% in the pot", "20% on the plate"]
  expect brightness_at(tab, 1100, 450) > 200 and brightness_at(tab, 1100, 475) < 60
  expect warmth_at(tab, 1100, 461.6) > 100

  tab.click("Wipe")
  look(tab)
  expect tab.texts(css(".ledger span")) == ["100% in the pot", "0% on the plate"]
  expect tab.is_visible("Line № 00000") and brightness_at(tab, 1100, 450) < 60
}

test "the loupe shows her eye four times as far from its center" {
  set_time_limit(20m)
  tab = open_page()
  tab.click("Wipe")
  tab.click("Loupe")
  expect brightness_at(tab, 312, 444) > 200

  point_at(tab, 312, 364)
  look(tab)
  expect brightness_at(tab, 312, 444) < 140
  expect warmth_at(tab, 312, 169) > 150
}

test "a tap starts a wet line, with a glint at its tip and seeds beside it" {
  set_time_limit(20m)
  tab = open_page(1500, 950)
  tab.type("Subject", "Blank clay")
  tab.click("Lamp")
  hold_at(tab, -300, 480, 100ms)
  tab.click("Wipe")
  tab.click("Engrave")
  look(tab)
  expect count_along(400, 560, 0, (x, y) => warmth_at(tab, x, y) > 80) == 0

  hold_at(tab, 479, 478, 100ms)
  look(tab)
  expect tab.is_visible("Line № 00002")
  expect count_along(400, 560, 0, (x, y) => is_wet(tab, x, y)) > 10
  expect count_along(500, 600, 0, (x, y) => brightness_at(tab, x, y) > 200) > 0
  expect count_along(440, 480, -21, (x, y) => is_wet(tab, x, y)) > 0
  expect count_along(440, 480, -15, (x, y) => is_wet(tab, x, y)) == 0
}

test "in deep shade, a second layer crosses the paper between the main lines" {
  set_time_limit(20m)
  tab = open_page()
  tab.type("Subject", "Blank clay")
  tab.click("Darken")
  hold_at(tab, 479, 478, 2s)
  tab.click("Engrave")
  hold_at(tab, 479, 478, 14s)
  tab.click("Loupe")
  point_at(tab, 479, 477.7)
  look(tab)

  // The loupe spreads the lines four times as far apart.
  expect count_along(400, 560, 0, (x, y) => brightness_at(tab, x, y) < 110) == 40
  expect 10 < count_along(400, 560, 2, (x, y) => brightness_at(tab, x, y) < 110) < 30
}

test "the print is still there after the GPU has been lost" {
  set_time_limit(20m)
  tab = open_page()
  tab.type("Ink to spend", "3")
  wait(8s)
  look(tab)
  before = darkest_near(tab, 450, 568)

  tab.lose_gpu(missing_for: 1s)
  wait(5s)
  look(tab)
  expect darkest_near(tab, 450, 568) == before

  // That was ink, and not just the clay.
  tab.click("Wipe")
  look(tab)
  expect before < darkest_near(tab, 450, 568) - 20
}

test "the controls choose a subject and a pattern, and undo" {
  set_time_limit(20m)
  tab = open_page()
  expect tab.is_disabled("Undo")
  tab.type("Subject", "Moonlit hills")
  tab.type("Pattern", "Rings")
  look(tab)
  expect tab.value("Subject") == "hills" and tab.value("Pattern") == "rings"
  expect brightness_at(tab, 350, 180) > brightness_at(tab, 280, 180) + 30

  tab.click("Undo")
  wait(200ms)
  expect tab.value("Subject") == "portrait" and tab.is_disabled("Undo")
}

test "a click in the margin leaves Undo grayed out, and a pattern leaves blank clay bare" {
  set_time_limit(20m)
  tab = open_page()
  hold_at(tab, -300, 800, 200ms)
  wait(200ms)
  expect tab.is_disabled("Undo")

  tab.type("Subject", "Blank clay")
  tab.type("Pattern", "Waves")
  wait(10s)
  expect tab.is_enabled("Undo") and tab.value("Pattern") == "waves"
  expect tab.is_visible("The plate is bare. Choose Engrave, and tap it.")
  expect tab.texts(css(".ledger span")) == ["100% in the pot", "0% on the plate"]
}

test "under a lamp that's overhead, the page asks for one tap and no more" {
  set_time_limit(20m)
  tab = open_page()
  tab.type("Subject", "Blank clay")
  drag(tab, (135, 175), (480, 380))
  tab.click("Engrave")
  wait(1s)
  expect tab.is_visible("The plate is bare. Choose Engrave, and tap it.")
  hold_at(tab, 450, 760, 100ms)
  wait(36s)
  expect tab.is_visible("The print is finished")
  expect tab.texts(css(".ledger span")) == ["100% in the pot", "0% on the plate"]
}

// The loupe draws the border 8 units wide, with bare clay on its inner side.
fn loupe_shows_border_at(tab: BrowserTab, x: F64, y: F64) -> Bool {
  point_at(tab, x, y)
  look(tab)
  brightness_at(tab, x, y) < 70 and brightness_at(tab, x + (480 - x) / 50, y + (480 - y) / 50) > 170
}

test "Border rules a line round blank clay, which the loupe shows, and the plate goes on waiting" {
  set_time_limit(20m)
  tab = open_page()
  tab.type("Subject", "Blank clay")
  tab.click("Loupe")
  expect not tab.is_checked("Border") and not loupe_shows_border_at(tab, 480, 17)

  tab.click("Border")
  for time in [3s, 10s] {
    wait(time)
    expect tab.texts(css(".ledger span")) == ["98% in the pot", "2% on the plate"]
    expect tab.is_visible("The plate is bare. Choose Engrave, and tap it.")
  }

  for (x, y) in [(480.0, 17.0), (877.0, 480.0), (480.0, 943.0), (83.0, 480.0)] {
    expect loupe_shows_border_at(tab, x, y)
  }
}

test "Border can be reached by pointer and keyboard, in a wide window and a narrow one" {
  set_time_limit(20m)
  (width, height) = each((1440, 900), (390, 800))
  tab = open_blank_tab()
  tab.resize(width, height)
  tab.visit("/")
  expect not tab.overflows_horizontally(css("html"))
  boxes = tab.bounding_boxes(css(".controls :is(button, select, label)"))
  expect boxes.size == 16
  for box in boxes {
    expect box.x >= 0 and box.x + box.width <= F64(width) and box.y + box.height <= F64(height)
    expect boxes.count(other => other.overlaps(box)) == 1
  }

  tab.click("Border")
  expect tab.is_checked("Border") and tab.is_disabled("Undo")
  tab.focus("Pattern")
  tab.press("tab")
  expect tab.is_focused("Border")
  tab.press("space")
  expect not tab.is_checked("Border")
}

fn open_blank_clay() -> BrowserTab {
  tab = open_page()
  tab.type("Subject", "Blank clay")
  tab.click("Darken")
  tab
}

fn is_darkened(tab: BrowserTab, x: F64, y: F64) -> Bool { brightness_at(tab, x, y) < 150 }

fn is_clean(tab: BrowserTab, x: F64, y: F64) -> Bool { brightness_at(tab, x, y) > 200 }

test "a second finger neither paints, nor moves the brush, nor lets it go" {
  set_time_limit(20m)
  tab = open_blank_clay()
  finger_down_at(tab, 300, 400, finger: 1)
  finger_down_at(tab, 650, 400, finger: 2)
  finger_move_to(tab, 650, 650, finger: 2)
  wait(1s)
  tab.finger_up(finger: 2)
  finger_move_to(tab, 300, 650, finger: 1)
  wait(1s)
  tab.finger_up(finger: 1)
  look(tab)
  expect is_darkened(tab, 300, 400) and is_darkened(tab, 300, 650)
  expect is_clean(tab, 650, 400) and is_clean(tab, 650, 650) and is_clean(tab, 480, 400)

  // Once the first has lifted, any finger can take the brush.
  finger_down_at(tab, 650, 400, finger: 2)
  wait(1s)
  tab.finger_up(finger: 2)
  look(tab)
  expect is_darkened(tab, 650, 400)
}

test "a brush that's held still goes on working after a second finger has come and gone" {
  set_time_limit(20m)
  tab = open_blank_clay()
  finger_down_at(tab, 300, 400, finger: 1)
  finger_down_at(tab, 650, 400, finger: 2)
  tab.finger_up(finger: 2)
  wait(1s)
  look(tab)
  expect is_darkened(tab, 300, 400)
}

test "a brush that's let go while the GPU is away stays let go" {
  set_time_limit(20m)
  tab = open_blank_clay()
  point_at(tab, 300, 400)
  tab.pointer_down()
  wait(1s)
  tab.lose_gpu(missing_for: 1s)
  wait(200ms)
  tab.pointer_up()
  wait(5s)
  point_at(tab, 650, 400)
  wait(1s)
  look(tab)
  expect is_darkened(tab, 300, 400) and is_clean(tab, 650, 400)
}
