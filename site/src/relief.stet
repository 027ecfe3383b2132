// The soft surface that's being engraved, as a grid of heights.
import shading { Vec2, clamp, vec2 }
import ./oval { plate_size }

const cells_across = 320
const cell_size = plate_size / F32(cells_across)
const blur_cells = 4
pub const blur_radius = F32(blur_cells) * cell_size

// `stain` is how dark the clay is of itself, from 0 to 1, as hair is darker than skin.
pub data Clay { height: F32 = 0, stain: F32 = 0 }
pub Clay is vector

pub data Surface { height: F32, slope: Vec2, stain: F32 }

pub type Relief { pub readonly cells: List<Clay> }

pub fn Relief.of(clay_at: fn(Vec2) -> Clay) -> Relief {
  Relief {
    cells: List.filled_by(
      cells_across * cells_across,
      k => clay_at(center_of(k % cells_across, k / cells_across)),
    ),
  }
}

pub fn Relief.from_cells(cells: [Clay]) -> Relief? {
  if cells.size != cells_across * cells_across { return none }
  Relief { cells }
}

// Calls `change` for all the clay in the rectangle between two corners.
pub fn Relief.rework(edit self, low: Vec2, high: Vec2, change: fn(Vec2, edit Clay)) {
  for row in cell_at(low.y)..=cell_at(high.y) {
    for column in cell_at(low.x)..=cell_at(high.x) {
      change(center_of(column, row), edit @cells[row * cells_across + column])
    }
  }
}

// Whether any of the clay in the rectangle between two corners passes a test.
pub fn Relief.any(self, low: Vec2, high: Vec2, passes: fn(Vec2, Clay) -> Bool) -> Bool {
  for row in cell_at(low.y)..=cell_at(high.y) {
    for column in cell_at(low.x)..=cell_at(high.x) {
      if passes(center_of(column, row), @cells[row * cells_across + column]) { return true }
    }
  }

  false
}

// Makes the rectangle between two corners a blurred copy of another relief's heights.
pub fn Relief.soften_from(edit self, sharp: Relief, low: Vec2, high: Vec2) {
  (left, right) = (cell_at(low.x), cell_at(high.x))
  var columns = List.filled(cells_across, F32(0))
  for row in cell_at(low.y)..=cell_at(high.y) {
    for column in on_grid(left - blur_cells)..=on_grid(right + blur_cells) {
      columns[column] = blur(row, k => sharp.cells[k * cells_across + column].height)
    }

    for column in left..=right {
      @cells[row * cells_across + column].height = blur(column, k => columns[k])
    }
  }
}

// A mean of the values around `middle`, in which the nearer ones count for more.
fn blur(middle: Int, value_at: fn(Int) -> F32) -> F32 {
  var sum: F32 = 0
  for k in 1 - blur_cells..blur_cells {
    sum += value_at(on_grid(middle + k)) * F32(blur_cells - k.abs())
  }

  sum / F32(blur_cells * blur_cells)
}

fn on_grid(index: Int) -> Int { index.clamp(0, cells_across - 1) }

pub fn Relief.at(self, at: Vec2) -> Surface { surface_at(@cells, at) }

// A quadratic spline over the nine nearest cells. Its slope has no jumps, so the lines that follow
// it have no kinks. This takes bare cells so that a shader can call it too.
pub fn surface_at(cells: [Clay], at: Vec2) -> Surface {
  (column, row) = (cell_at(at.x), cell_at(at.y))
  offset = (at - center_of(column, row)) / cell_size
  (x, y) = (clamp(offset.x, -0.5, 0.5), clamp(offset.y, -0.5, 0.5))
  middle = row * cells_across + column
  above = strip_at(cells, middle - cells_across, x)
  level = strip_at(cells, middle, x)
  below = strip_at(cells, middle + cells_across, x)
  Surface {
    height: spline(above.height, level.height, below.height, y),
    slope: vec2(
      spline(above.rise, level.rise, below.rise, y),
      spline_rise(above.height, level.height, below.height, y),
    ) / cell_size,
    stain: spline(above.stain, level.stain, below.stain, y),
  }
}

// The height of the nearest cell, which is quick to find and good enough for a soft shadow.
pub fn rough_height_at(cells: [Clay], x: F32, y: F32) -> F32 {
  cells[cell_at(y) * cells_across + cell_at(x)].height
}

// The spline along one row of three cells.
data Strip { height: F32, rise: F32, stain: F32 }

fn strip_at(cells: [Clay], middle: Int, x: F32) -> Strip {
  (a, b, c) = (cells[middle - 1], cells[middle], cells[middle + 1])
  Strip {
    height: spline(a.height, b.height, c.height, x),
    rise: spline_rise(a.height, b.height, c.height, x),
    stain: spline(a.stain, b.stain, c.stain, x),
  }
}

// `t` runs from -0.5 to 0.5 across the middle value's cell.
fn spline(a: F32, b: F32, c: F32, t: F32) -> F32 {
  b + (c - a) * t / 2 + (a - 2 * b + c) * (t * t + 0.25) / 2
}

fn spline_rise(a: F32, b: F32, c: F32, t: F32) -> F32 { (c - a) / 2 + (a - 2 * b + c) * t }

// This leaves out the grid's rim, so that the cell always has neighbors.
fn cell_at(distance: F32) -> Int { (distance / cell_size).to_int_clamped(1, cells_across - 2) }

fn center_of(column: Int, row: Int) -> Vec2 { vec2(F32(column) + 0.5, F32(row) + 0.5) * cell_size }
