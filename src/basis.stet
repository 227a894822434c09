// The shapes that a kernel is a mixture of.

import math { dot }
import ./least_squares { add_scaled }
import ./patch { Patch }

// Gaussians times polynomials, after Alard and Lupton (1998). Each has a width, as a fraction of
// the kernel's radius, and its polynomials' highest degree.
const gaussians: [(F64, Int); 3] = [(0.14, 4), (0.25, 3), (0.42, 2)]

// A shape with less than this much that's new is only rounding error away from the earlier ones.
const min_novelty = 1e-6

// Returns orthonormal shapes. The middle nine pixels are free, so two nights that are nearly alike
// can be matched too.
pub fn kernel_basis(radius: Size) -> List<Patch> {
  var shapes = List<Patch>()
  for y in -1..=1 {
    for x in -1..=1 {
      add_shape(edit shapes, Patch.filled_by(radius, (dx, dy) => if (dx, dy) == (x, y) {
        1.0
      } else {
        0.0
      }))
    }
  }

  for (fraction, degree) in gaussians {
    bell = Patch.gaussian(radius, fraction * F64(radius))
    for i in 0..=degree {
      for j in 0..=degree - i {
        shape =
          Patch.filled_by(radius, (dx, dy) => bell.at(dx, dy) * F64(dx).powi(i) * F64(dy).powi(j))
        add_shape(edit shapes, shape)
      }
    }
  }

  shapes
}

// Adds the part of `shape` that the others can't make, if there is one.
fn add_shape(edit shapes: List<Patch>, take shape: Patch) {
  original = length(shape)
  for other in shapes {
    add_scaled(edit shape.values, other.values, -dot(shape.values, other.values))
  }

  remaining = length(shape)
  if remaining > min_novelty * original { shapes.push(shape.map(value => value / remaining)) }
}

fn length(shape: Patch) -> F64 { dot(shape.values, shape.values).sqrt() }

expect kernel_basis(1).size == 9

test "the shapes are orthonormal" {
  shapes = kernel_basis(each(1, 2, 3, 4, 7, 12))
  for i, a in shapes {
    for j, b in shapes {
      expect (dot(a.values, b.values) - F64(Int(i == j))).abs() < 1e-6
    }
  }
}
