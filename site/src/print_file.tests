import shading { vec2 }
import ./border
import ./cut { Cut, Line, Point, Swell }
import ./helpers/checks { check_gap_and_ink, check_next_lines }
import ./helpers/driving {
  after_steps, drag, drag_lamp, hold, run_for, set_ink, settle, turn_border, without_tour,
}
import ./helpers/measuring { cuts_of, one_percent }
import ./helpers/svg_reading { check_picture }
import ./lay { Pattern }
import ./report { Report }
import ./seeds { Seed }
import ./subjects { Subject }
import ./tiles { tile_of }
import ./world { Settings, World }

fn file_after(steps: Int) -> List<u8> { file_of(after_steps(steps).work()) }

// The finer its lines are, the more flicks a picture has.
test "the finished portrait's file has only its lines in the picture, and is under 8 MB" {
  set_time_limit(5m)
  (pattern, percent, lamp) = each(
    (Pattern.ruled, 100, vec2(135, 175)),
    (Pattern.waves, 51, vec2(135, 175)),
    (Pattern.rings, 74, vec2(-400, 0)),
  )
  var world = World()
  world.set(Settings { ink_percent: percent })
  drag_lamp(edit world, lamp)
  world.handle(:choose_pattern(pattern))
  settle(edit world)
  svg = file_of(world.save()).utf8() else panic("it isn't text")
  expect svg.size < 8_000_000
  check_picture(svg, cuts_of(world))

  tags =
    svg.split('<').list().map(tag => tag.cut('>').0).filter(tag => not tag.starts_with("path d="))
  expect tags.join("|")
    == `|svg xmlns="http://www.w3.org/2000/svg" width="960" height="960" viewBox="0 0 960 960"`
      + `|g id="main" fill="#0f2420"|/g|g id="crossing" fill="#0f2420"|/g`
      + `|metadata id="work"|/metadata|metadata id="checksum"|/metadata|/svg`
}

// Its size, and the CRC-32 of all of it.
fn fingerprint_of(file: [u8]) -> (Int, Int) { (file.size, Int(crc.crc32(0, file))) }

// If this test or the next fails, lines have moved. Only record them afresh for a change that's
// allowed to move them.
test "with Border off, a finished print's file is byte for byte what was recorded" {
  set_time_limit(5m)
  (percent, size, checksum) = each(
    (100, 6_118_144, 2_972_814_941),
    (70, 6_229_096, 2_391_041_381),
    (20, 2_020_081, 3_100_397_530),
  )
  var world = without_tour()
  world.set(Settings { ink_percent: percent })
  settle(edit world)
  expect fingerprint_of(file_of(world.save())) == (size, checksum)
}

type Recorded = bordered | bordered_on_short_ink | with_infill

test "with a border, fewer lines or infill, a file is byte for byte what was recorded" {
  set_time_limit(5m)
  (recorded, percent, lines, fingerprint) = each(
    (Recorded.bordered, 83, 1545, (6_042_734, 3_173_935_566)),
    (Recorded.bordered_on_short_ink, 40, 599, (3_230_913, 4_050_901_908)),
    (Recorded.with_infill, 53, 662, (3_814_694, 459_520_498)),
  )
  var world = without_tour()
  match recorded {
    :bordered => turn_border(edit world, true)
    :bordered_on_short_ink => {
      turn_border(edit world, true)
      set_ink(edit world, 40)
      world.handle(:choose_pattern(:waves))
      world.handle(:choose_subject(:hills))
    }
    :with_infill => {
      world.handle(:choose_pattern(:rings))
      world.handle(:choose_subject(:blank))
      world.set(Settings { brush_radius: 200 })
      hold(edit world, :dent, vec2(480, 480), 420)
      hold(edit world, :engrave, vec2(450, 760), 0)
    }
  }

  settle(edit world)
  expect (Report.of(world).percent_on_plate, Report.of(world).lines_started) == (percent, lines)
  expect fingerprint_of(file_of(world.save())) == fingerprint
}

test "dragging the loupe over a finished print changes no byte of its file, and is no Undo step" {
  set_time_limit(5m)
  var world = without_tour()
  settle(edit world)
  before = file_of(world.save())
  world.set(Settings { tool: :loupe })
  drag(edit world, vec2(300, 400), vec2(600, 600), 30)
  run_for(edit world, 600)
  is_unchanged = file_of(world.save()) == before
  expect is_unchanged and not world.can_undo()
}

test "every subject's clay reads back bit for bit, and opens" {
  for subject in Subject.all {
    var world = World()
    world.handle(:choose_subject(subject))
    file = file_of(world.save())
    expect world.open(work_in(file))
    expect world.design.relief.cells.map(clay => (clay.height.bits(), clay.stain.bits()))
      == subject.sculpt().cells.map(clay => (clay.height.bits(), clay.stain.bits()))
  }
}

// The world is too large to print when a test fails.
fn is_refused(file: [u8]) -> Bool {
  var world = after_steps(60)
  world.handle(:press(vec2(480, 480)))
  world.handle(:undo)
  before = copy world
  not world.open(work_in(file))
    and file_of(world.work()) == file_of(before.work())
    and not world.can_undo()
}

test "other files are refused, and so is one that's cut short or edited anywhere" {
  set_time_limit(5m)
  good = file_after(120)
  expect not is_refused(good)
  expect is_refused([]) and is_refused([137, 80, 78, 71, 13, 10, 26, 10])
  expect is_refused(
    `<svg xmlns="http://www.w3.org/2000/svg"><g id="main"/><g id="crossing"/></svg>`
  )
  expect is_refused(good[..good.size / 2]) and is_refused(good + [' '])
  for missing in 1..100 { expect work_in(good[..good.size - missing]) is none }
  for at in [0, 200, good.size / 2, good.size - 20, good.size - 1] {
    var edited = copy good
    edited[at] ^= 1
    expect is_refused(edited)
  }
}

fn add(edit saved: Work, made: Cut) { saved.progress.cuts[tile_of(made.from)].push(made) }

fn first_cut(saved: Work) -> Cut { saved.progress.cuts.flat_map(tile => tile)[0] }

type Forgery =
  | lines_cross
  | lines_crowd
  | cut_twice
  | too_much_ink
  | long_cut
  | wrong_tile
  | outside_oval
  | number_not_yet_given
  | tip_from_nowhere
  | tile_missing
  | clay_missing
  | clay_not_a_number
  | clay_too_high
  | lamp_not_a_number
  | tap_outside_oval
  | slider_too_low
  | slider_too_high
  | too_many_lines
  | seed_far_off

fn forge(edit saved: Work, forgery: Forgery) {
  made = first_cut(saved)
  other = Line { ..made.line, number: (made.line.number + 1) % saved.progress.lines_started }
  (x, y) = ((made.from.x + made.to.x) / 2, (made.from.y + made.to.y) / 2)
  stray = Cut {
    ..made,
    line: Line { ..made.line, layer: :crossing },
    from: Point { x: 7680, y: 400 },
    to: Point { x: 7734, y: 400 },
  }

  match forgery {
    :lines_cross => add(edit saved, Cut {
      ..made,
      line: other,
      from: Point { x, y: y - 27 },
      to: Point { x, y: y + 27 },
    })
    :lines_crowd => add(edit saved, Cut {
      ..made,
      line: other,
      from: Point { ..made.from, y: made.from.y + 30 },
      to: Point { ..made.to, y: made.to.y + 30 },
    })
    :cut_twice => add(edit saved, made)
    :too_much_ink => for edit tile in saved.progress.cuts {
      for edit widened in tile { widened.swell = Swell { from: 120, to: 120 } }
    }
    :long_cut => add(edit saved, Cut { ..stray, to: Point { x: 7800, y: 400 } })
    :wrong_tile => saved.progress.cuts[0].push(stray)
    :outside_oval =>
      add(edit saved, Cut { ..made, from: Point { x: 9, y: 9 }, to: Point { x: 63, y: 9 } })
    :number_not_yet_given => add(edit saved, Cut {
      ..stray,
      line: Line { ..stray.line, number: saved.progress.lines_started },
    })
    :tip_from_nowhere => saved.progress.tips.push(stray)
    :tile_missing => _ = saved.progress.cuts.pop()
    :clay_missing => _ = saved.clay.pop()
    :clay_not_a_number => saved.clay[50_000].stain = F32.nan()
    :clay_too_high => saved.clay[50_000].height = 1e30
    :lamp_not_a_number => saved.lamp.x = F32.nan()
    :tap_outside_oval => saved.start = :tapped(vec2(0, 0))
    :slider_too_low => saved.ink_percent = 2
    :slider_too_high => saved.ink_percent = 101
    :too_many_lines => saved.progress.lines_started = Int.max_value()
    :seed_far_off =>
      saved.progress.seeds.push(Seed { at: made.from, layer: :main, level: Int.max_value() })
  }
}

// These have the right checksum, so it's the rules that refuse them.
test "a file whose work breaks a rule is refused" {
  set_time_limit(5m)
  good = after_steps(900).work()
  var refused = List<Forgery>()
  for forgery in Forgery.all {
    var forged = copy good
    forge(edit forged, forgery)
    file = file_holding("", bytes.encode(forged))
    expect work_in(file) is not none
    if is_refused(file) { refused.push(forgery) }
  }

  expect refused == Forgery.all and not is_refused(file_holding("", bytes.encode(good)))
}

type BorderForgery = broken | thinner | moved | stray_cut | burin_on_it

test "a file whose border isn't just as the page rules it is refused" {
  var world = without_tour()
  turn_border(edit world, true)
  var forged = world.work()
  expect not is_refused(file_of(forged))

  made = border.cut_at(100)
  edit tile = forged.progress.cuts[tile_of(made.from)]
  index = tile.find(made) else panic("it wasn't saved")
  match each(BorderForgery.all) {
    :broken => tile.remove(index)
    :thinner => tile[index].swell.to = 31
    :moved => tile[index].to.x += 1
    :stray_cut => add(edit forged, Cut {
      ..made,
      from: Point { x: 7680, y: 900 },
      to: Point { x: 7734, y: 900 },
    })
    :burin_on_it => forged.progress.tips.push(made)
  }

  expect is_refused(file_of(forged))
}

// The bytes of everything but the clay and the cuts are few, so the places lean toward the ends.
test "whatever bytes of the work are changed, the file is refused or the rules still hold" (
  changes: [(u16, Bool, u8); 2],
) {
  set_time_limit(5m)
  var encoded = bytes.encode(after_steps(100).work()), world = without_tour()
  for (place, is_from_end, byte) in changes {
    encoded[if is_from_end { encoded.size - 1 - place } else { Int(place) }] = byte
  }

  if not world.open(work_in(file_holding("", encoded))) {
    expect cuts_of(world).is_empty() and not world.can_undo()
    return
  }

  _ = check_next_lines(world)
  run_for(edit world, 120)
  check_gap_and_ink(world)
  expect world.engraver.plate.ink() <= world.settings.ink_percent * one_percent
}
