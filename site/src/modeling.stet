// Ways to shape a relief.
import shading { Vec2, saturate, smoothstep, sqrt, vec2 }
import ./relief { Clay, Relief }

// Falls smoothly from 1 at the center to 0 at the radius.
pub fn bell(distance: F32, radius: F32) -> F32 { saturate(1 - (distance / radius).powi(2)).powi(3) }

// Raises a soft hill, or makes a dent if the height is negative.
pub fn mound(edit relief: Relief, center: Vec2, radius: F32, height: F32) {
  relief.rework(center - radius, center + radius, (at, edit clay) => {
    clay.height += height * bell((at - center).length(), radius)
  })
}

// Sets a ball on the relief, and sinks it to its middle.
pub fn ball(edit relief: Relief, center: Vec2, radius: F32, stain: F32 = 0) {
  base = relief.at(center).height
  relief.rework(center - radius, center + radius, (at, edit clay) => {
    depth = radius - (at - center).length()
    cover(edit clay, Clay { height: base + radius * dome(depth, radius), stain }, depth)
  })
}

// Adds `change` along a curve that tapers at both ends, as for a lip, a fold or an eyebrow.
pub fn ridge(edit relief: Relief, path: Str, radius: F32, change: Clay) {
  curve = refined(refined(refined(refined(places_in(path)))))
  (low, high) = bounds(curve)
  relief.rework(low - radius, high + radius, (at, edit clay) => {
    var strength: F32 = 0
    for k, point in curve {
      along = F32(k) / F32(curve.size - 1)
      taper = 0.45 + 2.2 * along * (1 - along)
      strength = max(strength, taper * bell((at - point).length(), radius * taper))
    }

    clay += change * strength
    clay.stain = saturate(clay.stain)
  })
}

// Covers the inside of a rounded outline. `clay_at` is given a place, its depth from the edge, and
// the clay that's there already.
pub fn slab(edit relief: Relief, outline: Str, clay_at: fn(Vec2, F32, Clay) -> Clay) {
  corners = places_in(outline)
  edge = refined(corners + [corners[0]])
  (low, high) = bounds(edge)
  relief.rework(low, high, (at, edit clay) => {
    depth = depth_inside(edge, at)
    if depth > 0 { cover(edit clay, clay_at(at, depth, clay), depth) }
  })
}

// Rises like a quarter of a circle, from 0 at the edge to 1 at a depth of `radius`.
pub fn dome(depth: F32, radius: F32) -> F32 { sqrt(cushion(depth, radius)) }

// The same rise with a gentler edge, which catches the light as the edge of a cameo does.
pub fn cushion(depth: F32, radius: F32) -> F32 { 1 - (1 - saturate(depth / radius)).powi(2) }

// The edge is feathered over a cell or two, so that the grid doesn't show as steps.
pub fn cover(edit clay: Clay, top: Clay, depth: F32) {
  clay += (top - clay) * smoothstep(0, 4, depth)
}

// Close to the edge this is the distance from it, but farther in it has none of the creases that a
// true distance has. It's the "mean value" distance of Dyken and Floater. The outline has to run
// counterclockwise and end where it began, and the result is then negative outside it.
fn depth_inside(edge: [Vec2], at: Vec2) -> F32 {
  var nearness: F32 = 0
  var x0 = edge[0].x - at.x, y0 = edge[0].y - at.y
  var r0 = sqrt(x0 * x0 + y0 * y0)
  for point in edge[1..] {
    x1 = point.x - at.x
    y1 = point.y - at.y
    r1 = sqrt(x1 * x1 + y1 * y1)
    spread = r0 * r1 + x0 * x1 + y0 * y1
    if spread < 0.001 { return 0 }
    nearness += (x1 * y0 - x0 * y1) / spread * (1 / r0 + 1 / r1)
    (x0, y0, r0) = (x1, y1, r1)
  }

  2 / nearness
}

// Puts a new point between each two, on a smooth curve through them all.
fn refined(path: [Vec2]) -> List<Vec2> {
  var finer: List<Vec2> = [path[0]]
  for k in 1..path.size {
    outer = path[max(k - 2, 0)] + path[min(k + 1, path.size - 1)]
    finer.push(((path[k - 1] + path[k]) * 9 - outer) / 16)
    finer.push(path[k])
  }

  finer
}

fn bounds(points: [Vec2]) -> (Vec2, Vec2) {
  var low = points[0], high = points[0]
  for point in points { (low, high) = (low.min(point), high.max(point)) }
  (low, high)
}

// Reads a list of places that's written as in SVG, such as "10,20 30,40".
fn places_in(text: Str) -> List<Vec2> {
  text.words().list().map(pair => {
    (x, some(y)) = pair.cut(',') else panic("a place needs a comma")
    vec2(
      F32(x.to_int() else panic("x isn't a number")),
      F32(y.to_int() else panic("y isn't a number")),
    )
  })
}
