// Puts the lamp's place off the note, by a drag or by changing the window's shape.
import shading { Vec2, vec2 }
import test_tabs { BrowserTab, wait }
import ./helpers/looking {
  choose, drag, has_hole_at, hold_at, hole_in_lettering, look, open_page, save, saves_as, warmth_at,
}
import ./print_file { work_in }
import ./tools { Tool }

with test_tabs

// Where the lamp shows. It expects the canvas and the hole in the lettering to agree.
fn lamp_seen(tab: BrowserTab, left: F64, top: F64, right: F64, bottom: F64) -> (F64, F64) {
  look(tab)
  (x, y) = hole_in_lettering(tab) else panic("the lettering has no hole")
  expect left <= x <= right and top <= y <= bottom
  expect warmth_at(tab, x + 11, y + 11) > 150
  (x, y)
}

fn saved_lamp(tab: BrowserTab) -> Vec2 { work_in(save(tab))?.lamp else panic("it wasn't saved") }

test "a lamp that's left of the tall note shows at its edge, and nothing changes till it's picked up" {
  set_time_limit(20m)
  tab = open_page(1000, 700)
  drag(tab, (135, 175), (-300, 300))
  wait(42s)
  expect tab.is_visible("The print is finished")
  file = save(tab)

  tab.resize(390, 800)
  _ = lamp_seen(tab, 0, 299, 40, 301)
  expect saves_as(tab, file)
  tab.resize(1000, 700)
  _ = lamp_seen(tab, -301, 299, -299, 301)

  tab.resize(390, 800)
  tab.reload()
  wait(200ms)
  choose(tab, file)
  drag(tab, lamp_seen(tab, 0, 299, 40, 301), (135, 175))
  after = work_in(save(tab)) else panic("it wasn't saved")
  is_unmarked = work_in(file)?.clay == after.clay
  expect is_unmarked and (after.lamp - vec2(135, 175)).length() < 2
}

test "a lamp that's below the wide note shows at its bottom edge, and the light is as it was" {
  set_time_limit(20m)
  tab = open_page(390, 800)
  drag(tab, (135, 175), (480, 1250))
  before = saved_lamp(tab)
  tab.resize(1000, 700)
  _ = lamp_seen(tab, 479, 970, 481, 1010)
  expect saved_lamp(tab) == before and (before - vec2(480, 1250)).length() < 2
}

test "a lamp that's dragged off the note stops at its edge" {
  set_time_limit(20m)
  ((width, height), to, edge) = each(
    ((1440, 900), (-450.0, 300.0), vec2(-420, 300)),
    ((390, 800), (480.0, 1450.0), vec2(480, 1330)),
  )
  tab = open_page(width, height)
  drag(tab, (135, 175), to)
  expect (saved_lamp(tab) - edge).length() < 1
}

// A window's size, and the left, top, right and bottom of the note that it shows.
const wide = ((1000, 700), (-420.0, -50.0, 1380.0, 1010.0))
const tall = ((390, 800), (0.0, -170.0, 960.0, 1330.0))

// The places are at the corners and sides of the first note, so most are off the second.
test "wherever the lamp was left, it's in sight on the other note, and any tool picks it up" {
  set_time_limit(20m)
  ((first, (x0, y0, x1, y1)), (second, (left, top, right, bottom))) =
    each((wide, tall), (tall, wide))
  tab = open_page()
  tab.click("Wipe")
  for k, (across, down) in [(0, 0), (1, 0), (2, 0), (2, 1), (2, 2), (1, 2), (0, 2), (0, 1)] {
    tab.resize(first.0, first.1)
    tab.click("Lamp")
    (x, y) = (x0 + 15 + (x1 - x0 - 30) * F64(across) / 2, y0 + 15 + (y1 - y0 - 30) * F64(down) / 2)
    hold_at(tab, x, y, 100ms)

    tab.resize(second.0, second.1)
    tab.click(Tool.all[k % Tool.all.size].label)
    seen = lamp_seen(tab, left, top, right, bottom)
    expect (seen.0 - x.clamp(left, right)).abs() < 40 and (seen.1 - y.clamp(top, bottom)).abs() < 40
    drag(tab, seen, (300, 400))
    wait(200ms)
    expect has_hole_at(tab, 300, 400)
    expect tab.is_disabled("Undo") and tab.is_visible("Line № 00000")
  }
}
