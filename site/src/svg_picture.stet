// The print as the elements of an SVG picture.
import ./border
import ./colors
import ./cut { Cut, Layer }
import ./outline { Corner, outlines_of }

// A group for each layer, with a path for each of its outlines.
pub fn groups_of(cuts: [Cut]) -> Text {
  var svg = ""
  for layer in Layer.all {
    svg.add("<g id=\"{layer.name}\" fill=\"#{colors.ink_code.hex(6)}\">")

    // The border is fitted by itself, so that it never makes up for the area of other lines.
    for is_border in [false, true] {
      fitted = cuts.filter(made => made.line.layer == layer and border.owns(made) == is_border)
      for corners in outlines_of(fitted) { add_path(edit svg, corners) }
    }

    svg.add("</g>")
  }

  svg
}

// Each corner is given by the step from the last one, which takes far fewer digits.
fn add_path(edit svg: Text, corners: [Corner]) {
  svg.add("<path d=\"M{decimal(corners[0].x)},{decimal(corners[0].y)}l")
  for k in 1..corners.size {
    (from, to) = (corners[k - 1], corners[k])
    svg.add("{decimal(to.x - from.x)},{decimal(to.y - from.y)} ")
  }

  svg.add("z\"/>")
}

fn decimal(thousandths: Int) -> Text {
  (sign, size) = (if thousandths < 0 { "-" } else { "" }, thousandths.abs())
  units = if size < 1000 { "" } else { "{size / 1000}" }
  "{sign}{units}.{(size % 1000).zero_pad(3)}"
}

test decimal {
  0       => ".000"
  -62     => "-.062"
  480_500 => "480.500"
}
