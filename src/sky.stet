// Takes the smooth difference between two nights' skies out of a difference image. The stars and
// galaxies have canceled by then, so a median over a large cell measures just the sky, provided
// that it leaves out the halos of bright stars.

import math { dot }
import ./kernel { Surface }
import ./least_squares { Equations }
import ./patch { median }

// Cells are about this many pixels each way: far wider than a star, and enough for a steady median.
const cell_size = 64

// A cell's median, and the middle of the pixels that it was taken from.
data Sample { column: Int, row: Int, x: Int, y: Int, level: F64, count: Size }

// `mask` is 0 for the pixels to change. `covered` is 0 for those of them to measure, if there are
// any.
pub fn remove_sky(edit pixels: [F32], mask: [u8], covered: [u8], width: Int, height: Int) {
  require pixels.size == width * height, mask.size == pixels.size, covered.size == pixels.size
  claim every at, flag in mask { flag == 0 or identical(pixels[at], (old pixels)[at]) }

  skipped = if covered.has(0) { covered } else { mask }
  (across, down) = (Axis(width), Axis(height))
  samples = sample_cells(pixels, skipped, across, down)
  if samples.is_empty() { return }

  // On a slope, a cell that's partly masked has a biased median, so a plane comes out first.
  plane = Surface { width, height, degree: 1 }
  slope = fit_plane(samples, plane)
  subtract_levels(edit pixels, mask, across, down, (column, row) => {
    dot(slope, plane.terms_at(across.middle(column), down.middle(row)))
  })

  remains = sample_cells(pixels, skipped, across, down)
  subtract_levels(edit pixels, mask, across, down, (column, row) => {
    steps = remains.map(sample => sample.steps_to(column, row))
    nearest = steps.min() else panic("the same cells were sampled before")
    near = remains.filter(sample => sample.steps_to(column, row) <= nearest + 1)
    level_at(near, across.middle(column), down.middle(row))
  })
}

fn Sample.steps_to(self, column: Int, row: Int) -> Int {
  max((@column - column).abs(), (@row - row).abs())
}

// Fits a plane in which the closest samples count by far the most. So a whole cell keeps its own
// level, and one that's partly or wholly hidden follows the slope around it.
fn level_at(samples: [Sample], x: Int, y: Int) -> F64 {
  var equations = Equations(3)
  for sample in samples {
    (u, v) = (F64(sample.x - x) / F64(cell_size), F64(sample.y - y) / F64(cell_size))
    equations.observe([1.0, u, v], sample.level, F64(sample.count) / (0.1 + u * u + v * v).powi(3))
  }

  solve_plane(equations, vote: 1e-4 * equations.matrix[0][0])[0]
}

// Subtracts a surface that runs straight between the levels at the cells' middles.
fn subtract_levels(
  edit pixels: [F32],
  mask: [u8],
  across: Axis,
  down: Axis,
  level_of: fn(Int, Int) -> F64,
) {
  levels =
    List.filled_by(down.cells, row => List.filled_by(across.cells, column => level_of(column, row)))
  columns = List.filled_by(across.size, x => across.locate(x))
  for y in 0..down.size {
    between = down.locate(y)
    line = List.filled_by(across.cells, column => between.mix(row => levels[row][column]))
    for x, place in columns {
      at = y * across.size + x
      if mask[at] == 0 { pixels[at] -= F32(place.mix(column => line[column])) }
    }
  }
}

// Leaves out cells that have under a quarter as many pixels as the fullest, as too noisy.
fn sample_cells(pixels: [F32], mask: [u8], across: Axis, down: Axis) -> List<Sample> {
  var samples = List<Sample>(), fullest = 0
  for row in 0..down.cells {
    for column in 0..across.cells {
      var values = List<F64>(), x_total = 0, y_total = 0
      for y in down.start(row)..down.start(row + 1) {
        for x in across.start(column)..across.start(column + 1) {
          if mask[y * across.size + x] != 0 { continue }
          values.push(pixels[y * across.size + x])
          x_total += x
          y_total += y
        }
      }

      count = values.size
      if count == 0 { continue }
      fullest = max(fullest, count)
      (x, y) = (x_total / count, y_total / count)
      samples.push(Sample { column, row, x, y, level: median(values), count })
    }
  }

  samples.filter(sample => 4 * sample.count >= fullest)
}

fn fit_plane(samples: [Sample], plane: Surface) -> List<F64> {
  var equations = Equations(3)
  for sample in samples {
    equations.observe(plane.terms_at(sample.x, sample.y), sample.level, F64(sample.count))
  }

  solve_plane(equations, vote: 1.0)
}

// A single line of cells doesn't show one of the slopes, which a weak vote then makes level.
fn solve_plane(take equations: Equations, vote: F64) -> List<F64> {
  equations.observe([0.0, 1.0, 0.0], 0.0, vote)
  equations.observe([0.0, 0.0, 1.0], 0.0, vote)
  equations.solve() else panic("one sample and both slopes determine a plane")
}

// One side of the image, cut into cells.
data Axis { size: Int, cells: Int }

fn Axis.new(size: Int) -> Axis { Axis { size, cells: size.ceil_div(cell_size) } }

fn Axis.start(self, cell: Int) -> Int { cell * @size / @cells }

fn Axis.middle(self, cell: Int) -> Int { (@start(cell) + @start(cell + 1)) / 2 }

// Where a pixel lies between two cells' middles. Near an edge, the fraction is outside 0 to 1.
data Between { first: Int, second: Int, fraction: F64 }

fn Axis.locate(self, at: Int) -> Between {
  if @cells == 1 { return Between { first: 0, second: 0, fraction: 0.0 } }
  var second = 1
  while second < @cells - 1 and @middle(second) < at { second += 1 }
  first = second - 1
  Between {
    first,
    second,
    fraction: F64(at - @middle(first)) / F64(@middle(second) - @middle(first)),
  }
}

fn Between.mix(self, level_of: fn(Int) -> F64) -> F64 {
  level_of(@first) + @fraction * (level_of(@second) - level_of(@first))
}
