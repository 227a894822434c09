// The one way to describe a star that's being fitted or measured. A `Spot` is an entry in the
// report, and has a change in it.

// The light that's been gained at a place, which is an offset from the pixel (x, y).
pub data Change { x: Int, y: Int, x_offset: F64 = 0.0, y_offset: F64 = 0.0, flux: F64 }

// Counts a place from its nearest pixel, which loses none of its precision.
pub fn Change.at(x: F64, y: F64, flux: F64) -> Change? {
  (column, row) = (try x.round().to_int(), try y.round().to_int())
  Change { x: column, y: row, x_offset: x - F64(column), y_offset: y - F64(row), flux }
}

pub fn Change.place(self) -> (F64, F64) { (F64(@x) + @x_offset, F64(@y) + @y_offset) }

pub fn Change.steps_to(self, x: Int, y: Int) -> Int { max((@x - x).abs(), (@y - y).abs()) }

pub fn Change.distance_to(self, other: Change) -> F64 {
  ((x1, y1), (x2, y2)) = (@place(), other.place())
  (x1 - x2).hypot(y1 - y2)
}
