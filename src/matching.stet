// Decides which stars to trust, and whether the kernel that they give can be trusted.

import ./basis { kernel_basis }
import ./doubt { Doubt }
import ./drift { settle }
import ./fit { Evidence, Fit, fit_kernel, misfit, weigh }
import ./gain { Consensus, Gauge, GainReading, find_consensus }
import ./kernel { Kernel, Surface }
import ./least_squares { Equations }
import ./patch { Patch, median }
import ./refusal { Refusal }
import ./stars { Stamp, is_among }

pub data Demands { min_stars: Int, max_misfit: F64, tolerance: F64 } where min_stars > 0

// A kernel, its errors, the stars that it was fitted to, and their median misfit.
pub data Match { kernel: Kernel, doubt: Doubt, stamps: List<Stamp>, misfit: F64 }

// Fits a kernel, drops the stars that have changed or that it doesn't match, and repeats until it
// matches all the rest.
pub fn match_stars(stamps: [Stamp], radius: Size, surface: Surface, demands: Demands) -> Match
    fails Refusal {
  claim if stamps.size < demands.min_stars { fails Refusal.too_few_stars(_) }
  claim if succeeds { result.stamps.size >= demands.min_stars }
  claim if succeeds { result.kernel.radius == radius }
  claim if succeeds {
    every kept in result.stamps { is_among(kept, stamps) }
  }

  claim if succeeds and stamps.all_distinct(stamp => stamp.star) {
    result.stamps.all_distinct(stamp => stamp.star)
  }

  // The stars that were dropped leave no trace.
  claim if succeeds {
    if fit_to(result.stamps, radius, surface, demands.tolerance) returns alone {
      identical(result, alone)
    }
  }

  if stamps.size < demands.min_stars { fail :too_few_stars(stamps.size) }
  if median(stamps.map(stamp => stamp.width_ratio())) < min_width_ratio { fail :too_sharp }
  shapes = kernel_basis(radius)
  typical = median(stamps.map(stamp => stamp.flux_ratio()))
  var evidence = weigh_all(stamps.filter(stamp => is_steady(stamp, typical)), shapes)
  loop {
    invariant every item in evidence { is_among(item.stamp, stamps) }
    invariant every item in evidence { identical(item, weigh(item.stamp, shapes)) }
    invariant if stamps.all_distinct(stamp => stamp.star) {
      evidence.all_distinct(item => item.stamp.star)
    }

    if 2 * evidence.size < stamps.size { fail :poor_fit }
    trial = Trial(evidence, shapes, radius, surface, demands.tolerance)
    dropped = find_dropped(evidence, trial, demands) else fail :poor_coverage
    if dropped.is_empty() {
      if evidence.size < demands.min_stars { fail :too_few_stars(evidence.size) }
      return conclude(evidence, trial, demands.tolerance)
    }

    for at in reverse dropped { evidence.remove(at) }
  }
}

// The match that comes from exactly these stars. Only claims and tests call this.
pub fn fit_to(stamps: [Stamp], radius: Size, surface: Surface, tolerance: F64) -> Match
    fails Refusal {
  shapes = kernel_basis(radius)
  evidence = weigh_all(stamps, shapes)
  conclude(evidence, Trial(evidence, shapes, radius, surface, tolerance), tolerance)
}

fn weigh_all(stamps: [Stamp], shapes: [Patch]) -> List<Evidence> {
  claim result.size == stamps.size
  claim every at, item in result { identical(item, weigh(stamps[at], shapes)) }

  stamps.map(stamp => weigh(stamp, shapes))
}

// A first fit to some stars, and what each of them says of its gain.
data Trial { fitted: Fit, gauge: Gauge, readings: List<GainReading>, consensus: Consensus }

fn Trial.new(
  evidence: [Evidence],
  shapes: [Patch],
  radius: Size,
  surface: Surface,
  tolerance: F64,
) -> Trial fails Refusal {
  claim if succeeds { result.fitted.kernel.radius == radius }

  fitted = fit_kernel(evidence, shapes, radius, surface) else fail :poor_coverage
  gauge = Gauge(evidence.map(item => item.stamp))

  // A bright star bends the kernel to match itself, so only the others can tell if it has changed.
  readings = evidence.map(item => gauge.measure(item.stamp, fitted.kernel, tolerance))
  consensus = find_consensus(readings, surface) else fail :poor_fit
  Trial { fitted, gauge, readings, consensus }
}

// Returns the indexes of the stars to drop in this round, in order.
fn find_dropped(evidence: [Evidence], trial: Trial, demands: Demands) -> List<Int>? {
  if not trial.consensus.outliers.is_empty() { return trial.consensus.outliers }
  unmatched = try find_unmatched(evidence, trial.fitted.kernel, demands)
  if not unmatched.is_empty() { return unmatched }
  find_misshapen(evidence, trial, demands.tolerance)
}

fn conclude(evidence: [Evidence], trial: Trial, tolerance: F64) -> Match fails Refusal {
  claim if succeeds { identical(result.stamps, evidence.map(item => item.stamp)) }
  claim if succeeds { result.kernel.radius == trial.fitted.kernel.radius }

  Trial { gauge, readings, consensus, .. } = trial
  var fitted = copy trial.fitted
  fitted.level(evidence, readings, gauge, consensus)
  doubt = Doubt(evidence, fitted, gauge, consensus)
  typical_misfit = median(evidence.map(item => misfit(item.stamp, fitted.kernel, tolerance)))
  Match {
    kernel: settle(fitted, evidence, gauge, doubt, typical_misfit) else fail :poor_coverage,
    doubt,
    stamps: evidence.map(item => item.stamp),
    misfit: typical_misfit,
  }
}

// Sharpening the reference further would magnify its noise so much that changes were lost in it.
const min_width_ratio = 0.8

// A star that has changed by more than this factor could bend the fit so far that it spoiled the
// kernel's shape, by which the stars' gains are measured.
const max_flux_change = 1.5

fn is_steady(stamp: Stamp, typical_ratio: F64) -> Bool {
  1.0 / max_flux_change <= stamp.flux_ratio() / typical_ratio <= max_flux_change
}

// Returns the indexes of the stars that are most to blame, unless the kernel matches all of them.
fn find_unmatched(evidence: [Evidence], fitted: Kernel, demands: Demands) -> List<Int>? {
  misfits = evidence.map(item => misfit(item.stamp, fitted, demands.tolerance))
  if misfits.all(value => value <= demands.max_misfit) { return List<Int>() }
  worst(try share_blame(evidence, misfits, fitted.surface))
}

// Estimates how much the whole fit would improve without each star. A bright star in a corner bends
// the kernel its own way, so its own misfit shows only part of the harm that it does.
fn share_blame(evidence: [Evidence], misfits: [F64], surface: Surface) -> List<F64>? {
  shares = try leverages(evidence, surface)
  typical = median(misfits)
  List.filled_by(
    evidence.size,
    at => (misfits[at] - typical) / (1.0 - shares[at] + min_visible_share),
  )
}

// How much of the kernel each star decides at its own position, from 0 to 1.
fn leverages(evidence: [Evidence], surface: Surface) -> List<F64>? {
  places = evidence.map(item => surface.terms_at(item.stamp.star.x, item.stamp.star.y))
  var equations = Equations(surface.term_count())
  for at, item in evidence { equations.observe(places[at], 0.0, item.strength()) }
  factor = try equations.factor()
  List.filled_by(evidence.size, at => evidence[at].strength() * factor.variance_of(places[at]))
}

// Keeps the blame finite for a star that decides its part of the field alone.
const min_visible_share = 0.01

// Returns the indexes of the highest blames, in order. An outlier spoils its neighbors' matches
// too, so only those near the worst go in one round.
fn worst(blames: [F64]) -> List<Int> {
  var top = 0.0
  for blame in blames { top = top.max_ignoring_nan(blame) }
  List.filled_by(blames.size, at => at).filter(at => not (blames[at] < 0.8 * top))
}

// A star with more leverage than this hides most of its own misfit.
const dominant_share = 0.5

// This is under a spot's usual threshold, since a stamp is searched at only a few places.
const max_surprise = 4.0

// Judges each dominant star by a kernel that's fitted without it, which shows if it has moved or
// has something new beside it. Returns the index of the worst that fails, if any does.
fn find_misshapen(evidence: [Evidence], trial: Trial, tolerance: F64) -> List<Int>? {
  Trial { fitted, gauge, readings, consensus } = trial
  Kernel { radius, surface, .. } = fitted.kernel
  var found = List<Int>(), top = max_surprise
  for at, share in try leverages(evidence, surface) {
    if share <= dominant_share { continue }
    stamp = evidence[at].stamp
    others = evidence[..at] + evidence[at + 1..]

    // The others can't judge a star where their kernel is a guess.
    if not covers(others.map(item => item.stamp), surface, [(stamp.star.x, stamp.star.y)]) {
      continue
    }

    var theirs = fit_kernel(others, fitted.shapes, radius, surface) else continue
    theirs.level(others, readings[..at] + readings[at + 1..], gauge, consensus)
    surprise = Doubt(others, theirs, gauge, consensus).surprise_at(stamp, tolerance)
    if surprise > top { (found, top) = ([at], surprise) }
  }

  found
}

// The kernel counts as a guess where its variance is this many times that of one star's own.
const max_leverage = 25.0

// Whether stars in these places pin down the surface's polynomials at each of the points.
pub fn covers(stamps: [Stamp], surface: Surface, points: [(Int, Int)]) -> Bool {
  var equations = Equations(surface.term_count())
  for stamp in stamps {
    equations.observe(surface.terms_at(stamp.star.x, stamp.star.y), 0.0, 1.0)
  }

  factor = equations.factor() else return false
  points.all(((x, y)) => factor.variance_of(surface.terms_at(x, y)) <= max_leverage)
}
