// Save and Open on the page itself. reopening.tests follows the opened prints further.
import test_tabs { BrowserTab, becomes_true, css, open_blank_tab, open_tab, role, wait }
import ./cut { Layer }
import ./helpers/driving { after_steps, settle, without_tour }
import ./helpers/looking {
  brightness_at, choose, darkest_near, hold_at, look, open_page, save, saves_as,
}
import ./helpers/svg_reading { area_of, shapes_in }
import ./print_file { file_of, work_in }
import ./world { Settings }

with test_tabs

const refusal = "That isn't a print that was saved here."

fn drop_on(tab: BrowserTab, target: Str, file: [u8]) {
  tab.add_file("dropped.svg", "image/svg+xml", file)
  tab.drop_files(css(target), ["dropped.svg"])
  wait(200ms)
}

test "README.md's first print is made, saved and opened again, just as it says" {
  set_time_limit(20m)
  tab = open_page()
  tab.type("Subject", "Blank clay")
  wait(200ms)
  expect tab.is_visible("The plate is bare. Choose Engrave, and tap it.")
  expect tab.attribute("Raise", "aria-pressed") == "true"
  hold_at(tab, 480, 480, 2s)
  look(tab)
  expect brightness_at(tab, 460, 460) > brightness_at(tab, 500, 500) + 20

  tab.click("Engrave")
  hold_at(tab, 480, 480, 100ms)
  expect becomes_true(40s, () => tab.is_visible("The print is finished"))
  expect tab.texts(css(".ledger span")) == ["53% in the pot", "47% on the plate"]
  file = save(tab)
  expect outline_counts(file).all(count => count > 0)

  tab.reload()
  choose(tab, file)
  expect tab.is_visible("The print is finished") and saves_as(tab, file)
}

test "the finished portrait opens, is drawn, and saves as the same picture" {
  set_time_limit(20m)
  var finished = without_tour()
  settle(edit finished)
  file = file_of(finished.save())
  tab = open_page()
  expect darkest_near(tab, 575, 600) > 115
  choose(tab, file)
  look(tab)
  expect darkest_near(tab, 575, 600) < 70 and tab.is_visible("The print is finished")
  expect tab.texts(css(".ledger span")) == ["16% in the pot", "84% on the plate"]
  expect tab.is_visible("Line № {finished.engraver.lines_started.zero_pad(5)}")
  expect saves_as(tab, file)
}

test "Save takes a growing print as far as it has got, and uses no Undo step" {
  set_time_limit(20m)
  tab = open_page()
  wait(1s)
  (first, second) = (save(tab), save(tab))
  sizes = [first, second].map(file => work_in(file)?.progress.cuts.sum(tile => tile.size) else 0)
  expect 0 < sizes[0] < sizes[1] and tab.is_disabled("Undo")
}

test "a hill on a waiting plate is saved, and dropped on a fresh page with its controls" {
  set_time_limit(20m)
  tab = open_page()
  tab.type("Subject", "Blank clay")
  tab.type("Pattern", "Waves")
  tab.type("Ink to spend", "20")
  hold_at(tab, 770, 620, 1500ms)
  file = save(tab)
  expect Layer.all.all(layer => shapes_in(file.utf8_lossy(), layer).is_empty())

  tab.reload()
  wait(200ms)
  expect tab.value("Subject") == "portrait" and tab.value("Ink to spend") == "100"
  tab.click("Dent")
  tab.type("Brush", "50")
  drop_on(tab, "canvas", file)
  wait(2s)
  look(tab)
  expect brightness_at(tab, 750, 600) > brightness_at(tab, 790, 640) + 20
  expect ["Subject", "Pattern", "Ink to spend", "Brush"].map(control => tab.value(control))
    == ["blank", "waves", "20", "50"]
  expect tab.attribute("Dent", "aria-pressed") == "true"
  expect tab.is_visible("The plate is bare. Choose Engrave, and tap it.") and saves_as(tab, file)

  tab.click("Undo")
  wait(200ms)
  expect tab.value("Subject") == "portrait" and tab.is_disabled("Undo")
}

// With no GPU nothing grows, so any change would be the file's doing.
test "a refused file changes nothing, and a good one then opens, twice running" {
  set_time_limit(20m)
  var other = after_steps(120)
  other.set(Settings { ink_percent: 10 })
  good = file_of(other.save())
  tab = open_tab("/")
  before = save(tab)
  for bad in [good[..0], good[..good.size / 2], "<svg></svg>".bytes] {
    expect not tab.is_visible(refusal)
    choose(tab, bad)
    wait(5s)
    expect tab.is_visible(refusal)
      and tab.is_disabled("Undo")
      and tab.value("Ink to spend") == "100"
    expect saves_as(tab, before)
  }

  drop_on(tab, ".hint", [137, 80, 78, 71])
  expect tab.is_visible(refusal)
  drop_on(tab, ".controls", good)
  expect not tab.is_visible(refusal) and tab.value("Ink to spend") == "10"
  for _ in 0..2 {
    tab.type("Ink to spend", "50")
    choose(tab, good)
    expect tab.value("Ink to spend") == "10" and tab.is_enabled("Undo")
  }
}

test "of two files that are dropped together, only the first is opened" {
  set_time_limit(20m)
  tab = open_page()
  tab.type("Subject", "Ammonite")
  tab.add_file("ammonite.svg", "image/svg+xml", save(tab))
  tab.add_file("empty.svg", "image/svg+xml", [])

  tab.reload()
  tab.drop_files(css("canvas"), ["ammonite.svg", "empty.svg"])
  wait(1s)
  expect tab.value("Subject") == "shell" and not tab.is_visible(refusal)

  tab.reload()
  tab.drop_files(css("canvas"), ["empty.svg", "ammonite.svg"])
  wait(1s)
  expect tab.is_visible(refusal) and tab.value("Subject") == "portrait" and tab.is_disabled("Undo")
}

test "a click with the right button changes nothing that's saved, and is no Undo step" {
  set_time_limit(20m)
  tab = open_page()
  tab.click("Wipe")
  wait(5s)
  before = save(tab)
  tab.right_click(css("canvas"))
  wait(1s)
  expect saves_as(tab, before) and tab.is_disabled("Undo")

  // The left button does raise the clay there.
  tab.click(css("canvas"))
  wait(1s)
  expect not saves_as(tab, before) and tab.is_enabled("Undo")
}

test "a refusal outlasts a hover, and goes at her next action" {
  set_time_limit(20m)
  tab = open_tab("/")
  choose(tab, [])
  tab.hover(css("canvas"))
  wait(1s)
  expect tab.is_visible(refusal)
  each(
    tab.click("Raise"),
    tab.click("Wipe"),
    tab.click(css("canvas")),
    tab.type("Brush", "50"),
    tab.type("Pattern", "Waves"),
  )
  expect not tab.is_visible(refusal)
}

test "her work can be saved while the GPU is away" {
  set_time_limit(20m)
  tab = open_page()
  tab.type("Subject", "Ammonite")
  wait(200ms)
  tab.lose_gpu(missing_for: 60s)
  wait(3s)
  expect work_in(save(tab))?.subject == :shell
}

fn outline_counts(file: [u8]) -> List<Int> {
  Layer.all.map(layer => shapes_in(file.utf8_lossy(), layer).size)
}

test "the border is saved as one outline, and Open sets its switch either way" {
  set_time_limit(20m)
  tab = open_page()
  tab.type("Subject", "Blank clay")
  tab.click("Border")
  wait(3s)
  bordered = save(tab)
  expect outline_counts(bordered) == [1, 0]
  expect (area_of(shapes_in(bordered.utf8_lossy(), :main)) / 5410 - 1).abs() < 0.03

  tab.click("Border")
  wait(3s)
  expect tab.texts(css(".ledger span")) == ["100% in the pot", "0% on the plate"]
  bare = save(tab)
  expect outline_counts(bare) == [0, 0]

  tab.click("Border")
  tab.reload()
  wait(200ms)
  expect not tab.is_checked("Border")
  for (file, has_border) in [(bordered, true), (bare, false)] {
    choose(tab, file)
    wait(3s)
    expect tab.is_checked("Border") == has_border and saves_as(tab, file)
    expect tab.is_visible("The plate is bare. Choose Engrave, and tap it.")
    choose(tab, [])
    expect tab.is_checked("Border") == has_border
  }
}

test "Save and Open are in reach in a wide window and a narrow one, and share their files" {
  set_time_limit(20m)
  var file = file_of(after_steps(60).work())
  for (width, height) in [(1440, 900), (390, 800), (1440, 900)] {
    tab = open_blank_tab()
    tab.resize(width, height)
    tab.visit("/")
    expect not tab.overflows_horizontally(css("html"))
    tab.focus("Wipe")
    for label in ["Save", "Open"] {
      box = tab.bounding_box(role(:button, label))
      expect box.x >= 0 and box.x + box.width <= F64(width) and box.y + box.height <= F64(height)
      tab.press("tab")
      expect tab.is_focused(role(:button, label))
    }

    choose(tab, file)
    expect tab.is_enabled("Undo")
    tab.press_in("Save", "enter")
    wait(200ms)
    file = (tab.downloads().last() else panic("nothing was saved")).body
    tab.close()
  }
}
