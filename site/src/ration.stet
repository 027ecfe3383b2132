// How a print makes do with less ink than it wants.
import ./cut { Cut, Point, Swell, Width }
import ./plate { supply }

const whole = 1024

type Part = Int where 1 <= it <= whole

// A lighter print leaves a little in the pot, so that there's ink to finish its last lines.
const aim = supply * 985 / 1000
const near_enough = supply * 975 / 1000

// `strength` is how much of its width each line gets.
pub type Ration { strength: Part = whole }

pub fn Ration.new() -> Ration { Ration {} }

// This is a first guess, from what the tiles want. The plate shows later how good it was.
pub fn Ration.plan(edit self, allowance: Int, wanted: Int) {
  @strength = if allowance == supply and wanted > supply { part(aim, wanted) } else { whole }
}

pub fn Ration.lighten(edit self) { @strength = max(@strength * 98 / 100, 1) }

// Makes a whole print darker, if it has left more in the pot than it needed to.
pub fn Ration.use_up(edit self, on_plate: Int, most: Int) {
  at_full_strength = on_plate * whole / @strength
  if at_full_strength <= most {
    @strength = whole
  } else if on_plate < near_enough {
    @strength = part(aim, at_full_strength)
  }
}

fn part(some_of: Int, all: Int) -> Part { (some_of * whole / all).clamp(1, whole) }

// How much of a tile's need can be met.
pub fn Ration.ink_for(self, wanted: Int) -> Int { wanted * @strength / whole }

// How wide to make a cut, when `full` is what the design calls for.
pub fn Ration.swell_for(self, made: Cut, full: Swell) -> Swell {
  claim result.from <= full.from and result.to <= full.to
  claim if @strength == whole { result == full }

  Swell { from: @width_at(made.from, full.from), to: @width_at(made.to, full.to) }
}

// Some places round up and others down, or all the lines on flat ground would lose a grain at once.
fn Ration.width_at(self, point: Point, full: Width) -> Width {
  (full * @strength + (point.x * 389 + point.y * 631) % whole) / whole
}
