// What the page says about the world.
import shading { Vec2 }
import ./engraver { Engraver }
import ./lay { Pattern }
import ./plate { supply }
import ./subjects { Subject }
import ./tour { lamp_home }
import ./world { World }

pub table Stage | text: Str {
  bare          | "The plate is bare. Choose Engrave, and tap it."
  sketching     | "A few telling strokes"
  engraving     | "Filling in the shade"
  spent         | "The ink is spent"
  finished      | "The print is finished"
}

pub data Report {
  subject: Subject = :portrait,
  pattern: Pattern = :ruled,
  lamp: Vec2 = lamp_home,
  can_undo: Bool = false,
  stage: Stage = :sketching,
  lines_started: Int = 0,
  percent_on_plate: Int = 0,
  percent_in_pot: Int = 100,
}

pub fn Report.of(world: World) -> Report {
  claim result.percent_on_plate + result.percent_in_pot == 100

  // Each is the true share, to the nearest whole percent.
  claim 2 * (result.percent_in_pot * supply - world.engraver.plate.pot * 100).abs() <= supply

  // The page asks for a tap just when the plate is waiting for one.
  claim (result.stage == :bare) == world.is_waiting_for_tap()

  // A half is rounded up for the plate, and down for the pot.
  Report {
    subject: world.subject,
    pattern: world.design.pattern,
    lamp: world.lamp_in_sight(),
    can_undo: world.can_undo(),
    stage: if world.is_waiting_for_tap() { :bare } else { stage_of(world.engraver) },
    lines_started: world.engraver.lines_started,
    percent_on_plate: (world.engraver.plate.ink() * 100 + supply / 2) / supply,
    percent_in_pot: (world.engraver.plate.pot * 100 + supply / 2 - 1) / supply,
  }
}

fn stage_of(engraver: Engraver) -> Stage {
  if engraver.is_sketching() { return :sketching }
  if not engraver.is_at_rest() { return :engraving }
  if engraver.has_ink_to_spare() { :finished } else { :spent }
}
