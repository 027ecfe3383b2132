// Until someone touches it, the world shows itself off. After each print it swings the lamp to and
// fro, and then goes on to another subject.
import math { tau }
import shading { Vec2, direction, sin, smoothstep, vec2 }
import ./lay { Pattern }
import ./oval
import ./subjects { Subject }

pub const lamp_home = vec2(135, 175)

// These are counted in steps, from when the print was finished.
const swing_starts = 300
const swing_ends = 1140
const next_print_starts = 1380

const prints: List<(Subject, Pattern)> = [
  (:portrait, :ruled),
  (:hills, :waves),
  (:shell, :rings),
  (:fruit, :ruled),
  (:portrait, :rings),
  (:shell, :ruled),
  (:fruit, :waves),
]

pub type Cue = move_lamp(Vec2) | show(Subject, Pattern)

pub type Tour { print: Int = 0, steps_admired: Int = 0 }

pub fn Tour.new() -> Tour { Tour {} }

pub fn Tour.step(edit self, is_at_rest: Bool) -> Cue? {
  if is_at_rest or @steps_admired > 0 { @steps_admired += 1 }
  if swing_starts <= @steps_admired <= swing_ends {
    swung = smoothstep(F32(swing_starts), F32(swing_ends), F32(@steps_admired))
    turn = direction(sin(swung * tau) * -0.8)
    return :move_lamp(
      oval.center + ((lamp_home - oval.center) / oval.radii).rotate(turn) * oval.radii
    )
  }

  if @steps_admired < next_print_starts { return none }
  (@print, @steps_admired) = ((@print + 1) % prints.size, 0)
  (subject, pattern) = prints[@print]
  :show(subject, pattern)
}
