// Helpers that read the outlines back out of an SVG, and measure them against the plate's cuts.
import ../cut { Cut, Layer }

pub type Shape = List<(F64, F64)>

fn between(text: Str, opening: Str, closing: Str) -> Str {
  rest = text.cut_text(opening).1 else panic("there's no {opening}")
  rest.cut_text(closing).0
}

fn pair_in(text: Str) -> (F64, F64) {
  (x, some(y)) = text.cut(',') else panic("a pair needs a comma")
  (x.to_float() else panic("x isn't a number"), y.to_float() else panic("y isn't a number"))
}

pub fn shapes_in(svg: Str, layer: Layer) -> List<Shape> {
  group = between(svg, "<g id=\"{layer.name}\" fill=\"#0f2420\">", "</g>")
  var shapes = List<Shape>()
  for element in group.split_text("z\"/>") {
    if element.is_empty() { continue }
    (start, some(steps)) = (element.strip_prefix("<path d=\"M") else panic("not a path")).cut('l')
      else panic("a path needs some steps")
    var at = pair_in(start), shape: Shape = [at]
    for step in steps.words() {
      (x, y) = pair_in(step)
      at = (at.0 + x, at.1 + y)
      shape.push(at)
    }

    shapes.push(shape)
  }

  shapes
}

pub fn area_of(shapes: [Shape]) -> F64 {
  shapes.sum(shape => {
    var twice = 0.0
    for k, (x, y) in shape {
      (next_x, next_y) = shape[(k + 1) % shape.size]
      twice += x * next_y - next_x * y
    }

    twice.abs() / 2
  })
}

pub fn is_inked(shape: Shape, x: F64, y: F64) -> Bool {
  var winding = 0
  for k, (x0, y0) in shape {
    (x1, y1) = shape[(k + 1) % shape.size]
    if (y0 <= y) != (y1 <= y) and x < x0 + (x1 - x0) * (y - y0) / (y1 - y0) {
      winding += if y1 > y0 { 1 } else { -1 }
    }
  }

  winding != 0
}

fn area_of_ink(made: Cut) -> F64 {
  F64(made.to.x - made.from.x).hypot(F64(made.to.y - made.from.y))
    * F64(made.swell.from + made.swell.to) / 2 / 256
}

// Expects each group to hold its layer's area of ink, and nothing to be outside the oval.
pub fn check_picture(svg: Str, cuts: [Cut]) {
  for layer in Layer.all {
    shapes = shapes_in(svg, layer)
    ink = cuts.filter(made => made.line.layer == layer).sum(made => area_of_ink(made))
    expect (area_of(shapes) - ink).abs() <= ink * 0.03
    expect shapes.sum(
      shape => shape.count(((x, y)) => ((x - 480) / 400).hypot((y - 480) / 466) > 1)
    ) == 0
  }
}
