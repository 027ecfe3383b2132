// Changes the window's shape, so that the lamp's place is off the note.
import shading { Vec2, vec2 }
import test_tabs { BrowserTab, wait }
import ./looking { drag, hole_in_lettering, look, open_bench, warmth_at }
import ./print_file { work_in }
import ./saving { choose, save, saves_as }

with test_tabs

// Where the lamp shows. It expects the canvas and the hole in the lettering to agree.
fn lamp_seen(tab: BrowserTab, left: F64, top: F64, right: F64, bottom: F64) -> (F64, F64) {
  look(tab)
  (x, y) = hole_in_lettering(tab) else panic("the lettering has no hole")
  expect left <= x <= right and top <= y <= bottom
  expect warmth_at(tab, x + 11, y + 11) > 150
  (x, y)
}

fn saved_lamp(tab: BrowserTab) -> Vec2 { work_in(save(tab))?.lamp else panic("it wasn't saved") }

test "a lamp that's left of the tall note shows at its edge, and nothing changes till it's picked up" {
  set_time_limit(20m)
  tab = open_bench(1000, 700)
  drag(tab, (135, 175), (-300, 300))
  wait(42s)
  expect tab.is_visible("The print is finished")
  file = save(tab)

  tab.resize(390, 800)
  _ = lamp_seen(tab, 0, 299, 40, 301)
  expect saves_as(tab, file)
  tab.resize(1000, 700)
  _ = lamp_seen(tab, -301, 299, -299, 301)

  tab.resize(390, 800)
  tab.reload()
  wait(200ms)
  choose(tab, file)
  drag(tab, lamp_seen(tab, 0, 299, 40, 301), (135, 175))
  after = work_in(save(tab)) else panic("it wasn't saved")
  is_unmarked = work_in(file)?.clay == after.clay
  expect is_unmarked and (after.lamp - vec2(135, 175)).length() < 2
}

test "a lamp that's below the wide note shows at its bottom edge, and the light is as it was" {
  set_time_limit(20m)
  tab = open_bench(390, 800)
  drag(tab, (135, 175), (480, 1250))
  before = saved_lamp(tab)
  tab.resize(1000, 700)
  _ = lamp_seen(tab, 479, 970, 481, 1010)
  expect saved_lamp(tab) == before and (before - vec2(480, 1250)).length() < 2
}
