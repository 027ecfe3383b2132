// The reliefs that a person can start from.
import math { tau }
import shading { Vec2, abs, exp, floor, ln, mix, noise, sin, smoothstep, vec2 }
import ./modeling { cover, cushion, mound, ridge, slab }
import ./portrait
import ./relief { Clay, Relief }

pub table Subject | label: Str {
  portrait        | "Portrait"
  shell           | "Ammonite"
  fruit           | "Pear and apple"
  hills           | "Moonlit hills"
  blank           | "Blank clay"
}

pub fn Subject.sculpt(self) -> Relief {
  match self {
    :portrait => portrait.sculpt()
    :shell => Relief.of(shell_at)
    :fruit => sculpt_fruit()
    :hills => Relief.of(hills_at)
    :blank => Relief.of(_ => Clay {})
  }
}

// A ribbed tube that winds in a logarithmic spiral, and ends at the bottom of the plate.
fn shell_at(at: Vec2) -> Clay {
  (size, growth) = (F32(420), F32(0.72))
  away = at - vec2(445, 425)
  (radius, turn) = (max(away.length(), 1), away.x.atan2(-away.y) / tau - 0.5)
  coil = turn + floor(ln(radius / size) / growth - turn) + 1
  var clay = Clay { stain: mix(0.45, 0.05, smoothstep(300, 1500, at.x + at.y)) }
  if coil > 0 { return clay }

  (outer, inner) = (size * exp(coil * growth), size * exp((coil - 1) * growth))
  half_width = (outer - inner) / 2
  (from_side, from_mouth) = (min(outer - radius, radius - inner), -coil * tau * radius)
  roundness = cushion(from_side, half_width) * cushion(from_mouth, 40)
  rib = sin(coil * tau * 34 + roundness * 2.5) * smoothstep(25, 90, radius)
  shell = Clay { height: half_width * roundness * (0.95 + rib * 0.05), stain: 0.1 - rib * 0.1 }
  cover(edit clay, shell, min(from_side, from_mouth))
  clay
}

const pear = """
  420,215 365,245 335,330 300,420 225,510 200,630 255,735 380,775 510,745 580,640 565,520 505,420
  485,325 470,245
  """
const apple = "640,580 570,572 510,630 500,715 550,800 635,820 720,800 775,715 765,625 710,570"
const leaf = "452,170 510,240 610,275 725,250 650,160 545,135"

fn sculpt_fruit() -> Relief {
  var clay = Relief.of(at => Clay { stain: smoothstep(690, 684, at.y) * mix(0.5, 0.1, at.x / 900) })
  slab(edit clay, pear, (_, depth, _) => Clay { height: 150 * cushion(depth, 100) })
  slab(edit clay, leaf, (at, depth, _) => {
    from_midrib = abs(at.y - 170 - (at.x - 452) * 0.29)
    vein = max(smoothstep(7, 0, from_midrib), smoothstep(0.8, 1, sin((at.x - from_midrib) / 7)))
    Clay { height: 30 * cushion(depth, 40) - vein * 3, stain: 0.62 - vein * 0.55 }
  })

  ridge(edit clay, "418,240 428,185 462,125", 20, Clay { height: 16, stain: 0.8 })
  slab(edit clay, apple, (at, depth, under) => {
    streak = noise(vec2((at.x - 640) / (20 + depth) * 9, at.y / 150))
    Clay { height: mix(under.height, 150, cushion(depth, 70)), stain: streak * 0.15 }
  })

  mound(edit clay, vec2(640, 622), 50, -32)
  ridge(edit clay, "640,625 646,580 668,540", 13, Clay { height: 10, stain: 0.9 })
  clay
}

// Five ranges, each in front of the last, under a full moon.
fn hills_at(at: Vec2) -> Clay {
  from_moon = (at - vec2(390, 215)).length()
  sky = smoothstep(84, 89, from_moon) * mix(0.38, 0.62, smoothstep(90, 330, from_moon))
  var clay = Clay { height: 36 * cushion(88 - from_moon, 88), stain: sky }
  for k in 0..5 {
    range = F32(k)
    crest = 385 + range * 108 + sin(at.x / (80 + range * 16) + range * 2.6 + 3) * (48 + range * 3)
    depth = at.y - crest - noise(vec2(at.x / 60, range * 7)) * 14
    spurs = noise(vec2(at.x + depth * sin(range * 2) * 0.8, at.y * 0.3) / 65 + range * 9)
    height = mix(clay.height, 30 + range * 36 + spurs * 50, cushion(depth, 85))
    cover(edit clay, Clay { height, stain: smoothstep(5, 150, depth) * 0.6 }, depth)
  }

  clay
}
