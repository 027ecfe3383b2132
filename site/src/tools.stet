// The tools that the pointer can be, and what the brushes among them do to the clay.
import shading { Vec2, mix, saturate }
import ./design { Design }
import ./modeling { bell }
import ./relief { Clay }

// The clay gives less and less as it nears these heights.
const highest: F32 = 340
const lowest: F32 = -200

pub table Tool | label: Str | is_brush: Bool | hint: Str {
  engrave      | "Engrave"  | false          | "Tap where the engraving should start."
  raise        | "Raise"    | true           | "Hold or drag to raise a hill."
  dent         | "Dent"     | true           | "Hold or drag to press a hollow."
  smooth       | "Smooth"   | true           | "Rub to level the clay and clean it."
  darken       | "Darken"   | true           | "Paint the clay dark, for hair or an eye."
  lamp         | "Lamp"     | false          | "Place the lamp. Far out, it casts long shadows."
  loupe        | "Loupe"    | false          | "Point at the lines to see them close up."
}

// One touch of a brush. `pressure` is 1 for each step that it's held still.
pub fn dab(edit design: Design, tool: Tool, center: Vec2, radius: F32, pressure: F32) {
  level = design.relief.at(center).height
  design.rework(center, radius, (at, edit clay) => {
    work(edit clay, tool, pressure * bell((at - center).length(), radius), radius, level)
  })
}

pub fn would_change(design: Design, tool: Tool, center: Vec2, radius: F32, pressure: F32) -> Bool {
  level = design.relief.at(center).height
  design.relief.any(center - radius, center + radius, (at, clay) => {
    var worked = clay
    work(edit worked, tool, pressure * bell((at - center).length(), radius), radius, level)
    worked != clay
  })
}

fn work(edit clay: Clay, tool: Tool, force: F32, radius: F32, level: F32) {
  match tool {
    :raise => {
      // Fresh clay is clean, so a hill stands out from a dark ground.
      clay.height = mix(clay.height, highest, force * radius * 0.00005)
      clay.stain *= 1 - force * 0.02
    }
    :dent => clay.height = mix(clay.height, lowest, force * radius * 0.00005)
    :smooth => clay += (Clay { height: level } - clay) * saturate(force * 0.07)
    :darken => clay.stain = mix(clay.stain, 0.9, saturate(force * 0.05))
    else => {}
  }
}
