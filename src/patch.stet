// Small squares of pixels, and the statistics that are taken of them.

import math
import sorted

// A square of numbers, indexed by offsets from its center that reach `radius` each way.
pub data Patch { radius: Size, values: List<F64> }

// Rounds up a length that's a few times a star's width.
pub fn whole_pixels(length: F64) -> Int {
  length.ceil().to_int() else panic("a star is no wider than its stamp")
}

pub fn Patch.filled_by(radius: Size, value_at: fn(Int, Int) -> F64) -> Patch {
  var values = List<F64>()
  values.reserve((2 * radius + 1).pow(2))
  for dy in -radius..=radius {
    for dx in -radius..=radius { values.push(value_at(dx, dy)) }
  }

  Patch { radius, values }
}

pub fn Patch.blank(radius: Size) -> Patch {
  Patch { radius, values: List.filled((2 * radius + 1).pow(2), 0.0) }
}

// A bell whose peak is 1, at offset (x, y).
pub fn Patch.gaussian(radius: Size, sigma: F64, x: F64 = 0.0, y: F64 = 0.0) -> Patch {
  Patch.filled_by(radius, (dx, dy) => {
    (-((F64(dx) - x).powi(2) + (F64(dy) - y).powi(2)) / (2.0 * sigma * sigma)).exp()
  })
}

// The same with a real star's wings: a Moffat profile with beta 4, which measures as wide.
pub fn Patch.moffat(radius: Size, sigma: F64, x: F64 = 0.0, y: F64 = 0.0) -> Patch {
  core = 98.0 / 15.0 * sigma * sigma
  Patch.filled_by(radius, (dx, dy) => {
    (core / (core + (F64(dx) - x).powi(2) + (F64(dy) - y).powi(2))).powi(4)
  })
}

pub fn Patch.side(self) -> Int { 2 * @radius + 1 }

pub fn Patch.row(self, dy: Int) -> [F64] { @values[(dy + @radius) * @side()..][..@side()] }

pub fn Patch.at(self, dx: Int, dy: Int) -> F64 { @row(dy)[dx + @radius] }

pub fn Patch.set(edit self, dx: Int, dy: Int, value: F64) {
  @values[(dy + @radius) * @side() + dx + @radius] = value
}

pub fn Patch.sum(self) -> F64 { math.sum(@values) }

pub fn Patch.is_blank(self) -> Bool { @values.all(value => value == 0.0) }

pub fn Patch.dot(self, other: Patch) -> F64 { math.dot(@values, other.values) }

pub fn Patch.map(self, change: fn(F64) -> F64) -> Patch {
  Patch { radius: @radius, values: @values.map(change) }
}

pub fn Patch.scaled(self, factor: F64) -> Patch { @map(value => factor * value) }

pub fn Patch.times(self, other: Patch) -> Patch {
  Patch {
    radius: @radius,
    values: List.filled_by(@values.size, at => @values[at] * other.values[at]),
  }
}

pub fn Patch.plus(self, other: Patch) -> Patch { @less(other, -1.0) }

// This patch, with `amount` times the other taken off.
pub fn Patch.less(self, other: Patch, amount: F64 = 1.0) -> Patch {
  Patch {
    radius: @radius,
    values: List.filled_by(@values.size, at => @values[at] - amount * other.values[at]),
  }
}

// Turned half way around its center.
pub fn Patch.mirrored(self) -> Patch { Patch { radius: @radius, values: @values.reversed() } }

pub fn Patch.cropped(self, radius: Size) -> Patch {
  Patch.filled_by(radius, (dx, dy) => @at(dx, dy))
}

// The smaller square around an offset.
pub fn Patch.around(self, x: Int, y: Int, radius: Size) -> Patch {
  Patch.filled_by(radius, (dx, dy) => @at(x + dx, y + dy))
}

// Surrounds the patch with zeros.
pub fn Patch.padded(self, radius: Size) -> Patch {
  var wide = Patch.blank(radius)
  for dy in -@radius..=@radius {
    start = (dy + radius) * wide.side() + radius - @radius
    wide.values[start..][..@side()].copy_from(@row(dy))
  }

  wide
}

// The values that aren't NaN.
pub fn Patch.known(self) -> List<F64> { @values.filter(value => not value.is_nan()) }

pub fn Patch.known_or_zero(self) -> Patch {
  @map(value => if value.is_nan() { 0.0 } else { value })
}

// The local sky is the median of the outermost pixels.
pub fn Patch.sky(self) -> F64 {
  var rim = @row(-@radius) + @row(@radius)
  for dy in 1 - @radius..@radius { rim.extend([@at(-@radius, dy), @at(@radius, dy)]) }
  median(rim)
}

// Of an even number of values, this is the upper of the middle two.
pub fn median(take values: List<F64>) -> F64 {
  require not values.is_empty()

  middle = values.size / 2
  sorted.select_nth(edit values, middle, (a, b) => a < b)
  values[middle]
}

// Half of a normal distribution's squares are under this.
pub const median_square = 0.455

// The offsets of the peaks that reach `limit`, inside the rim.
pub fn Patch.peaks(self, limit: F64) -> List<(Int, Int)> {
  var peaks = List<(Int, Int)>()
  for v in 1 - @radius..@radius {
    for u in 1 - @radius..@radius {
      if @at(u, v) >= limit and is_peak(1, (dx, dy) => @at(u + dx, v + dy)) { peaks.push((u, v)) }
    }
  }

  peaks
}

// Whether offset (0, 0) is higher than all others within `radius`. A tie goes to the first in
// reading order, so a flat top has one peak. There's none near a NaN.
pub inline fn is_peak(radius: Size, value_at: fn(Int, Int) -> F64) -> Bool {
  claim if result {
    every dy in -radius..radius + 1 {
      every dx in -radius..radius + 1 { yields(value_at(dx, dy), value_at(0, 0), dx, dy) }
    }
  }

  top = value_at(0, 0)

  // Nearly every pixel loses to a close neighbor, so the search goes outward.
  for dy in 0..radius + 1 {
    invariant every v in 1 - dy..dy {
      every u in -radius..radius + 1 { yields(value_at(u, v), top, u, v) }
    }

    for dx in 0..radius + 1 {
      invariant every u in 1 - dx..dx {
        yields(value_at(u, dy), top, u, dy) and yields(value_at(u, -dy), top, u, -dy)
      }

      if dx == 0 and dy == 0 { continue }
      if not (value_at(-dx, -dy) < top and value_at(dx, dy) <= top) { return false }
      if dy > 0 and not (value_at(dx, -dy) < top and value_at(-dx, dy) <= top) { return false }
    }
  }

  true
}

// Whether the value at this offset lets `top`, at (0, 0), be a peak.
pub spec fn yields(value: F64, top: F64, dx: Int, dy: Int) -> Bool {
  if dy < 0 or dy == 0 and dx < 0 { value < top } else { not (value > top) }
}

// Where a parabola through three values turns, relative to the middle one, which is the peak.
pub fn vertex(before: F64, peak: F64, after: F64) -> F64 {
  (rise, fall) = (peak - before, peak - after)
  0.5 * (rise - fall) / (rise + fall)
}
