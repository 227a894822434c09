// Measures the cloud that the kernel hasn't followed at one place, by the stars around it. Such a
// cloud may be too thin to get any star listed, and still dim a watched one by many errors.

import ./cloud { Witness, find_witnesses, nearest }
import ./detector { Detector }
import ./spikes { max_stray }
import ./trails { Trail }

// Each witness's change is counted from that of a typical one. `bend` is how far the kernel's gain
// curves, which is 0 on a clear night.
pub type Veil { witnesses: List<Witness>, bend: F64 }

// Steady stars' changes have this `scatter` beyond their noise. The witnesses' errors go by that,
// as a watched flux's error does. The tolerance is only its upper limit, and would hide a cloud
// that's thinner than that but still many errors deep on a bright star.
pub fn Veil.new(detector: Detector, trails: [Trail], scatter: F64) -> Veil {
  all = find_witnesses(detector, trails, scatter)
  usual = median_change(all)
  Veil {
    witnesses: all.map(witness => Witness { ..witness, change: witness.change - usual }),
    bend: detector.doubt.consensus.bend(),
  }
}

// The median change, with the well-measured stars counting most.
fn median_change(witnesses: [Witness]) -> F64 {
  var left = 0.5 * weight_of(witnesses)
  for witness in witnesses.sorted_by(witness => witness.change) {
    left -= witness.error.powi(-2)
    if left <= 0.0 { return witness.change }
  }

  0.0
}

fn weight_of(witnesses: [Witness]) -> F64 { witnesses.sum(witness => witness.error.powi(-2)) }

// The fraction of its light that a steady star seems to have gained, and that one's error.
pub data Shade { change: F64, error: F64 }

pub const clear_sky = Shade { change: 0.0, error: 0.0 }

fn shared_by(witnesses: [Witness]) -> Shade {
  Shade { change: median_change(witnesses), error: 1.0 / weight_of(witnesses).sqrt() }
}

// Clouds come in all sizes, and the nearest stars may be faint. So a place is judged by the
// smallest of these numbers of stars that shows a cloud.
const group_sizes = [5, 9, 17, 33]

// A group's typical change has to be this many standard deviations of its mean.
const min_significance = 4.0

// If the closest stars fall short of that by this many, the cloud lies elsewhere.
const max_shortfall = 2.5

// Fewer stars than this may be variables. To show a cloud, a star has to have changed its way by
// this many of its own errors, and by this much of the cloud's depth.
const min_showing = 5
const min_deviation = 1.25
const min_share = 0.25

// A cloud's depth at one place is known to this much of that around it.
const depth_error = 0.5

// A small cloud may be this many times as deep on one star as on those around it.
const max_peaking = 4.0

// A star at (x, y) counts only as one of those that show a cloud, and toward the error. So a change
// of its own is never taken off.
pub fn Veil.shade_at(self, x: Int, y: Int) -> Shade {
  if @witnesses.size < min_showing { return clear_sky }
  near = nearest(@witnesses, x, y, min(group_sizes[group_sizes.size - 1], @witnesses.size))
  Shade { change, error } = patch_over(near, x, y)
  Shade { change, error: error.hypot(@ripple_among(near.first_items(ripple_group))) }
}

// The change that the stars which are `near` the pixel (x, y) share, nearest first.
fn patch_over(near: [Witness], x: Int, y: Int) -> Shade {
  has_own = F64(near[0].x - x).hypot(F64(near[0].y - y)) < max_stray
  closest = shared_by(near[Int(has_own)..group_sizes[0]])
  for size in group_sizes {
    group = near.first_items(size)
    Shade { change: depth, error: noise } = shared_by(group[Int(has_own)..])
    if depth.sign() * (depth - closest.change) > max_shortfall * closest.error { continue }
    showing = group.count(witness => {
      depth.sign() * witness.change >= max(min_deviation * witness.error, min_share * depth.abs())
    })

    if not (depth.abs() >= min_significance * noise and showing >= min_showing) { continue }

    // A star that has changed further the same way may be under the thickest part.
    peaking = if has_own { (near[0].change / depth).clamp(0.0, max_peaking) } else { 1.0 }
    error = depth.abs() * depth_error.hypot(depth_error * (peaking - 1.0))
    return Shade { change: depth, error: error.hypot(noise) }
  }

  clear_sky
}

const ripple_group = 9

// A kernel that bends toward a cloud leaves too much of it at some stars, and too little at the
// next. This is how far those scatter beyond their errors. None counts for more than the bend.
fn Veil.ripple_among(self, group: [Witness]) -> F64 {
  excess =
    group.sum(witness => min(witness.deviation().powi(2) - 1.0, (@bend / witness.error).powi(2)))
  (excess / weight_of(group)).max_ignoring_nan(0.0).sqrt()
}
