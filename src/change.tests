test "a place comes back exactly as it was given" (x: F64, y: F64) {
  if Change.at(x, y, 1.0) is some(change) { expect change.place() == (x, y) }
}

expect Change.at(2.75, -0.25, 1.0)
  == Change { x: 3, y: 0, x_offset: -0.25, y_offset: -0.25, flux: 1.0 }

expect Change.at(F64.nan(), 0.0, 1.0) is none
