// The work, and all that a person can do to it. None of it is on the GPU, which may be lost.
import shading { Vec2, mix, saturate, vec2 }
import extra/undo
import ./design { Design }
import ./engraver { Engraver }
import ./lay { Pattern }
import ./layout { Layout }
import ./oval
import ./plate { supply }
import ./relief { Relief }
import ./sowing
import ./subjects { Subject }
import ./tools { Tool }
import ./tour { Tour, lamp_home }
import ./work { Work }

const tiles_reviewed_in_a_frame = 30
const tiles_brushed_in_a_frame = 16

// Where the engraving starts when nobody has been asked.
const first_tap = vec2(450, 560)

// Any tool can pick the lamp up from this near.
const lamp_handle: F32 = 42

// A tap burnishes this much of the plate, so that there's room to start.
const clearing_radius: F32 = 70

// The lines of an opened print are taken to be at least this old, so that they're dry.
const steps_since_saving = 1000

// What the page's controls are set to.
pub data Settings {
  tool: Tool = :raise,
  brush_radius: Int = 90,
  ink_percent: Int = 100,
  has_border: Bool = false,
}

pub type Input =
  | press(Vec2)
  | move(Vec2)
  | release
  | leave
  | wipe
  | undo
  | choose_subject(Subject)
  | choose_pattern(Pattern)

// A stroke only becomes a step for Undo once its brush has reached the oval.
type Grip = nothing | lamp | brush(last_dab: Vec2, is_a_step: Bool)

// Where the print was begun, or else why it's waiting for a tap.
pub type Start = tapped(Vec2) | wiped | blank_clay

// `now` counts steps. `relief_version` goes up at each change, so that the GPU's copy can follow.
// `wash` is how strongly the clay shows under the lines, from 0 to 1. `note` suits the window.
pub type World {
  pub readonly note: Layout = layout.wide,
  pub readonly settings: Settings = Settings {},
  pub readonly subject: Subject = :portrait,
  pub readonly design: Design,
  pub readonly engraver: Engraver,
  pub readonly pointer: Vec2? = none,
  pub readonly now: Int = 0,
  pub readonly relief_version: Int = 0,
  pub readonly wash: F32 = 0.7,
  tour: Tour? = Tour(),
  history: undo.History<(Subject, Relief)> = undo.History.new(max_steps: 12),
  grip: Grip = :nothing,
  start: Start = :wiped,
  tiles_brushed: Size = 0,
}
  // No change to the clay or the lamp goes unnoticed: each need is right, or is due to be measured.
  claim @engraver.keeps_up_with(@design)
  // Lines are only made finer if the print has the whole pot, or 60% of what it wants.
  claim @engraver.is_rationed()
  // A stroke that has reached the oval always has a step for Undo to take back.
  claim @history.max_steps > 0 and if @grip is :brush(_, true) { @can_undo() }
  // While Border is on, the plate has the whole border, and otherwise it has none.
  claim @engraver.plate.has_border == @settings.has_border
  // Nothing adds ink beyond the slider's share of it.
  claim @engraver.allowance * 100 == supply * @settings.ink_percent
  claim every method except [set, open] {
    @settings == old @settings
      and @engraver.plate.pot >= min(old @engraver.plate.pot, supply - @engraver.allowance)
  }

pub fn World.new() -> World {
  design = Design(Subject.portrait.sculpt(), lamp_home)
  var world = World { engraver: Engraver(design), design }
  world.begin_at(first_tap)
  world
}

pub fn World.set(edit self, settings: Settings) {
  claim @settings == settings
  claim if settings.has_border == old @settings.has_border {
    @engraver.plate == old @engraver.plate
  }

  claim @engraver.plate.pot >= min(old @engraver.plate.pot, supply - @engraver.allowance)

  // It's no Undo step, and a plate that's waiting for a tap goes on waiting.
  claim identical(@history, old @history) and identical(@start, old @start)
  claim @engraver.lines_started == old @engraver.lines_started
  claim if settings != old @settings { @tour is none }

  if settings != @settings { @tour = none }
  @settings = settings
  @engraver.allow(supply * settings.ink_percent / 100)
  if settings.has_border == @engraver.plate.has_border { return }
  if settings.has_border { @engraver.rule_border() } else { @engraver.lift_border(@design) }
}

pub fn World.set_note(edit self, note: Layout) {
  // The window's shape changes neither the light nor the print.
  claim identical(self, World { ..old self, note })

  @note = note
}

// Where the lamp shows and is picked up. The light comes from `design.lamp`.
pub fn World.lamp_in_sight(self) -> Vec2 { @note.place_for_lamp(@design.lamp) }

pub fn World.handle(edit self, input: Input) {
  if input is not :move(_) | :leave { @tour = none }
  match input {
    :press(at) => @press(at)
    :move(at) => @pointer = at
    :release => {
      @follow_pointer(1)
      @grip = :nothing
    }
    :leave => @pointer = none
    :wipe => {
      @engraver.wipe(@design)
      @start = :wiped
    }
    :undo => @undo()
    :choose_subject(subject) => {
      @remember_clay()
      @choose_subject(subject)
    }
    :choose_pattern(pattern) => @choose_pattern(pattern)
  }
}

// Whether this is the work that it holds. The pot follows from the cuts.
spec fn World.has(self, saved: Work) -> Bool {
  identical(@design.relief.cells, saved.clay)
    and @subject == saved.subject
    and identical(@design.lamp, saved.lamp)
    and @design.pattern == saved.pattern
    and @settings.ink_percent == saved.ink_percent
    and @settings.has_border == saved.progress.has_border()
    and identical(@start, saved.start)
    and @engraver.lines_started == saved.progress.lines_started
    and @engraver.plate.holds(saved.progress.cuts)
}

pub fn World.work(self) -> Work {
  Work {
    subject: @subject,
    clay: @design.relief.cells,
    lamp: @design.lamp,
    pattern: @design.pattern,
    ink_percent: @settings.ink_percent,
    start: @start,
    progress: @engraver.progress(),
  }
}

pub fn World.save(edit self) -> Work {
  claim @has(result) and identical(self, World { ..old self, tour: none })

  @tour = none
  @work()
}

// `found` is the work that a file held, if any. Returns false if it's refused, which only ends the
// tour, as any touch does.
pub fn World.open(edit self, found: Work?) -> Bool {
  claim if not result { identical(self, World { ..old self, tour: none }) }
  claim if result { found is some(saved) and @has(saved) }
  claim @settings == Settings {
    ..old @settings,
    ink_percent: @settings.ink_percent,
    has_border: @settings.has_border,
  }

  claim if result { @can_undo() and @grip is :nothing and @tour is none }

  // The GPU's copies are sure to be replaced.
  claim if result {
    @relief_version > old @relief_version and @engraver.plate.is_later_than(old @engraver.plate)
  }

  @tour = none
  saved = found else return false
  if not saved.is_in_range() { return false }
  var design = Design(Relief.from_cells(saved.clay) else return false, saved.lamp)
  design.pattern = saved.pattern
  allowance = supply * saved.ink_percent / 100
  engraver = Engraver.resuming(saved.progress, allowance, design, @engraver.plate) else return false

  // The lamp is let go as well as a brush, or it would leap back to the pointer.
  @grip = :nothing
  @remember_clay()
  @subject = saved.subject
  @start = saved.start
  @settings.ink_percent = saved.ink_percent
  @settings.has_border = engraver.plate.has_border
  @design = design
  @engraver = engraver
  @relief_version += 1
  @now = max(@now, saved.progress.last_worked_at() + steps_since_saving)
  true
}

// There are 60 steps in a second. A slow machine takes several in a frame, but does the heavy work
// of brushing and reviewing just once for them all, so that it doesn't fall ever further behind.
pub fn World.step(edit self, steps: Int = 1) {
  if steps == 0 { return }
  version = @relief_version
  @follow_pointer(steps)
  is_brushing = @relief_version != version

  // Nothing is sown on a plate that has no lines, so a print that has lost them all is begun again.
  if @start is :tapped(place) and @engraver.has_nothing_to_grow_from() { @begin_at(place) }
  @engraver.go_on_reviewing(tiles_reviewed_in_a_frame / if is_brushing { 3 } else { 1 }, @design)
  for _ in 0..steps {
    @now += 1
    @follow_tour()
    @engraver.step(@design, @now)
    @wash = mix(@wash, @wash_wanted(), 0.05)
  }
}

// The clay fades as the lines take over its shading, and comes back while it's being worked.
fn World.wash_wanted(self) -> F32 {
  if @grip is :brush(_, _) { return 0.55 }
  done = F32(@engraver.plate.print_ink()) / F32(@engraver.seedbed.all_wanted() + 1)
  mix(0.7, 0.1, saturate(done).sqrt())
}

// Blank clay is left bare, to be shaped before it's engraved.
fn World.choose_subject(edit self, subject: Subject) {
  @end_stroke()
  @subject = subject
  @design.replace_relief(subject.sculpt())
  @relief_version += 1
  @engraver.wipe(@design)
  if subject == :blank { @start = :blank_clay } else { @begin_at(first_tap) }
}

// A plate that's waiting for a tap goes on waiting.
fn World.choose_pattern(edit self, pattern: Pattern) {
  @design.pattern = pattern
  @engraver.wipe(@design)
  if @start is :tapped(_) { @begin_at(first_tap) }
}

pub fn World.is_waiting_for_tap(self) -> Bool { @start is not :tapped(_) }

pub fn World.can_undo(self) -> Bool { @history.can_undo() }

fn World.remember_clay(edit self) { @history.record((@subject, @design.relief)) }

// A stroke belongs to the clay that it began on, so it ends if that's replaced.
fn World.end_stroke(edit self) {
  if @grip is :brush(_, _) { @grip = :nothing }
}

// Only the clay goes back. The engraver then mends the lines, as she does after any change.
fn World.undo(edit self) {
  @end_stroke()
  var clay = (copy @subject, copy @design.relief)
  if not @history.undo(edit clay) { return }
  @subject = clay.0
  @design.replace_relief(clay.1)
  @relief_version += 1
  @engraver.notice_change()
  if @start is :blank_clay and @subject != :blank { @begin_at(first_tap) }
}

fn World.press(edit self, at: Vec2) {
  @pointer = at
  if @settings.tool == :lamp or (at - @lamp_in_sight()).length() < lamp_handle {
    @grip = :lamp
  } else if @settings.tool.is_brush {
    @grip = :brush(at, false)

    // Even the quickest click leaves a mark.
    @dab(at, 8)
  } else if @settings.tool == :engrave {
    @begin_at(at)
  }
}

fn World.begin_at(edit self, place: Vec2) {
  if not oval.contains(place) { return }
  @start = :tapped(place)
  @engraver.burnish(place, clearing_radius)
  seed = sowing.seed_for_tap(place, clearing_radius, @design, @engraver.plate) else return
  @engraver.begin_at(seed, @design)
}

fn World.follow_tour(edit self) {
  is_at_rest = @engraver.is_at_rest()
  cue = if edit @tour is some(touring) { touring.step(is_at_rest) } else { none }
  match cue {
    some(:move_lamp(to)) => @move_lamp(to)
    some(:show(subject, pattern)) => {
      @design.pattern = pattern
      @choose_subject(subject)
    }
    none => {}
  }
}

fn World.follow_pointer(edit self, steps: Int) {
  at = @pointer else return
  match @grip {
    :nothing => {}
    :lamp => @move_lamp(at)
    :brush(last_dab, is_a_step) => {
      @grip = :brush(at, is_a_step)
      @brush(last_dab, at, steps)
    }
  }
}

// A lamp that's held still is no change, so it doesn't keep new lines waiting.
fn World.move_lamp(edit self, to: Vec2) {
  if to == @design.lamp { return }
  @design.lamp = to
  @engraver.notice_change()
}

// A quick stroke is made of several dabs, so that it leaves a ridge and not a row of bumps.
fn World.brush(edit self, from: Vec2, to: Vec2, steps: Int) {
  radius = F32(@settings.brush_radius)
  radii_moved = (to - from).length() / radius
  dabs = (radii_moved * 3).ceil().to_int_clamped(1, 200)
  for k in 1..=dabs {
    @dab(from.mix(to, F32(k) / F32(dabs)), (F32(steps) + radii_moved * 18) / F32(dabs))
  }

  // The lines under the brush give way a few tiles at a time, ahead of their turn in the review.
  under_brush = oval.tiles_around(to, radius)
  for _ in 0..min(tiles_brushed_in_a_frame, under_brush.size) {
    @tiles_brushed += 1
    @engraver.retouch(under_brush[@tiles_brushed % under_brush.size], @design)
  }
}

fn World.dab(edit self, at: Vec2, pressure: F32) {
  // A brush never works the clay when there's no step for Undo to take back.
  claim identical(@design, old @design) or @can_undo()

  radius = F32(@settings.brush_radius)
  if not oval.is_within(radius, at) { return }
  :brush(last_dab, is_a_step) = @grip else return
  if not is_a_step {
    @remember_clay()
    @grip = :brush(last_dab, true)
  }

  // Smooth does nothing to clay that's flat and clean, so it needn't keep new lines waiting.
  if not tools.would_change(@design, @settings.tool, at, radius, pressure) { return }
  tools.dab(edit @design, @settings.tool, at, radius, pressure)
  @relief_version += 1
  @engraver.notice_change()
}
