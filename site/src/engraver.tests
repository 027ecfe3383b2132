import shading { vec2 }
import ./cut { Point }
import ./helpers/measuring { cuts_on }
import ./modeling
import ./oval { place_of }
import ./relief { Clay, Relief }

fn lit_hill(stain: F32 = 0) -> Design {
  var hill = Relief.of(_ => Clay { stain })
  modeling.mound(edit hill, oval.center, 220, 160)
  Design(hill, vec2(80, 480))
}

fn begun(design: Design) -> Engraver {
  var engraver = Engraver(design)
  engraver.begin_at(design.seed_near(oval.center) else panic("there's no seed"), design)
  engraver
}

// These tests have no World, so they can't use `settle`.
fn finish(edit engraver: Engraver, design: Design) {
  for now in 0..6000 {
    engraver.go_on_reviewing(50, design)
    engraver.step(design, now)
    if engraver.is_at_rest() { return }
  }

  panic("the engraver never came to rest")
}

// How many tiles have much more or much less ink than they should.
fn tiles_out_of_tone(engraver: Engraver, design: Design) -> Int {
  var count = 0
  for id, tile in engraver.plate.tiles {
    if oval.distance(place_of(tiles.corner_of(id))) > -40 { continue }
    wanted = design.ink_wanted(id)
    if (tile.ink - wanted).abs() > 100 + wanted / 4 { count += 1 }
  }

  count
}

test "one seed grows into a print that's as dark as the relief, and crossed only in the shade" {
  set_time_limit(120s)
  design = lit_hill()
  var engraver = begun(design)
  finish(edit engraver, design)
  expect tiles_out_of_tone(engraver, design) == 0

  crossing = cuts_on(engraver.plate).filter(made => made.line.layer == :crossing)
  expect crossing.size > 1000 and crossing.all(made => place_of(made.from).x > 450)
}

test "the first strokes are few, and start in the shadow" {
  design = lit_hill()
  var engraver = begun(design)
  for now in 0..200 {
    engraver.step(design, now)
    for tip in engraver.burins.filter(tip => tip.cuts_made == 1 and tip.line.number > 0) {
      expect place_of(tip.at).x > 480 and design.darkness_at(place_of(tip.at)) > 0.5
    }
  }

  expect 2 <= engraver.lines_started <= 10
}

test "on clay that's all black, a lighter print in both layers uses up the pot" {
  set_time_limit(120s)
  design = lit_hill(stain: 1)
  var engraver = begun(design)
  finish(edit engraver, design)
  expect engraver.plate.pot <= supply * 3 / 100 and engraver.seedbed.waiting.is_empty()
  expect cuts_on(engraver.plate).count(made => made.line.layer == :crossing) > 30_000
  expect cuts_on(engraver.plate).sum(made => made.swell.ink()) + engraver.plate.pot == plate.supply
}

test "when the lamp crosses over, the print follows it" {
  set_time_limit(120s)
  var design = lit_hill()
  var engraver = begun(design)
  finish(edit engraver, design)
  design.lamp = vec2(880, 480)
  expect tiles_out_of_tone(engraver, design) > 100

  engraver.notice_change()
  finish(edit engraver, design)
  expect tiles_out_of_tone(engraver, design) == 0
  crossing = cuts_on(engraver.plate).filter(made => made.line.layer == :crossing)
  expect crossing.size > 1000 and crossing.all(made => place_of(made.from).x < 510)
}

test "when a hill is pressed flat, its lines heal without a scar" {
  set_time_limit(120s)
  var design = lit_hill()
  var engraver = begun(design)
  finish(edit engraver, design)
  design.rework(oval.center, 220, (_, edit clay) => { clay.height = 0 })
  engraver.notice_change()
  finish(edit engraver, design)
  expect tiles_out_of_tone(engraver, design) == 0

  // On flat ground every line runs from rim to rim, so two cuts meet at each end but those.
  var meetings = Map<Point, Int>()
  for made in cuts_on(engraver.plate) {
    for end in [made.from, made.to] { meetings.get_or_insert(end, 0) += 1 }
  }

  expect meetings.count((end, count) => count != 2 and oval.distance(place_of(end)) < -8) == 0
}

test "a smaller allowance takes back lines but not the first, and a larger one cuts them again" {
  set_time_limit(120s)
  design = lit_hill()
  var engraver = begun(design)
  finish(edit engraver, design)
  first_line = cuts_on(engraver.plate).count(made => made.line.number == 0)
  engraver.allow(300_000)
  finish(edit engraver, design)
  expect 300_000 - dregs < engraver.plate.ink() <= 300_000
  expect cuts_on(engraver.plate).count(made => made.line.number == 0) == first_line > 0

  engraver.allow(supply)
  finish(edit engraver, design)
  expect tiles_out_of_tone(engraver, design) == 0
}

test "if the shade deepens far beyond the allowance, some lines are given up so that the rest can swell" {
  set_time_limit(120s)
  var design = lit_hill(stain: 0.3)
  var engraver = begun(design)
  engraver.allow(2_100_000)
  finish(edit engraver, design)
  design.lamp = vec2(-420, -50)
  engraver.notice_change()
  finish(edit engraver, design)
  expect engraver.seedbed.all_wanted() * 6 > 2_100_000 * 10
  expect 2_100_000 - dregs < engraver.plate.ink() <= 2_100_000
  expect cuts_on(engraver.plate).all(made => design.swell_for(made) == made.swell)
}

test "if the shade deepens only a little beyond the allowance, the lines are made finer" {
  set_time_limit(120s)
  var design = lit_hill(stain: 0.3)
  var engraver = begun(design)
  engraver.allow(2_970_000)
  finish(edit engraver, design)
  design.lamp = vec2(-420, -50)
  engraver.notice_change()
  finish(edit engraver, design)
  expect 2_970_000 * 97 / 100 <= engraver.plate.ink() <= 2_970_000
  expect engraver.seedbed.waiting.is_empty() and engraver.ration.strength < ration.whole
}

test "a wipe in the middle of a line leaves nothing behind to share a number with the next one" {
  design = lit_hill()
  var engraver = begun(design)
  for now in 0..60 { engraver.step(design, now) }
  expect engraver.burins.size > 0 and engraver.lines_started > 1

  engraver.wipe(design)
  seed = design.seed_near(vec2(480, 800)) else panic("there's no seed")
  engraver.begin_at(seed, design)
  engraver.step(design, 60)
  expect cuts_on(engraver.plate).map(made => (made.line.number, made.from))
    == [(0, seed.at), (0, seed.at)]
}
