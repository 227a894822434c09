// Decides what each spot is. It's judged with the light of the real changes beside it taken off,
// since their wings would pass for a star under a spike.

import ./aperture { Aperture }
import ./change { Change }
import ./detector { Detector }
import ./difference { Difference }
import ./neighbors { Neighbor, masked_neighbor, neighbor_light }
import ./patch { Patch }
import ./photometry { Target }
import ./profile { Profile }
import ./spikes { Backdrop, Finding, Uncovered, Verdict, backdrop_radius, uncover }
import ./spots { Spot }
import ./trails { Trail, trail_light }

pub type Role =
  // A piece of the trail that has this index.
  | piece(Int)
  | spike
  | star(Target)

// There's a role for each spot, in order.
pub data Judgment { roles: List<Role>, uncovered: List<Uncovered> }

// Only wild pixels leave no `profile`.
pub fn judge_spots(
  spots: [Spot],
  trails: [Trail],
  profile: Profile?,
  detector: Detector,
) -> Judgment {
  var roles = List<Role>(), suspects = List<Suspect>()
  for number, spot in spots {
    if trails.find_where(trail => trail.has_piece(spot)) is some(at) {
      roles.push(:piece(at))
    } else {
      // It's a spike unless a star is found under it.
      roles.push(:spike)
      suspects.push(Suspect(number, spots, trails, detector))
    }
  }

  find_neighbors(edit suspects, detector)

  // The brightest go first, so that their light has been fitted when the others are judged.
  var uncovered = List<Uncovered>()
  for at in List.filled_by(suspects.size, at => at).sorted_by(at => -suspects[at].size) {
    ruling = look_again(at, suspects, trails, profile, detector)
    if ruling.target is some(target) { roles[suspects[at].number] = :star(target) }
    if ruling.uncovered is some(star) { uncovered.push(star) }
    suspects[at].fitted = ruling.fitted
  }

  Judgment { roles, uncovered }
}

// A spot that's no piece of a trail, and so is a spike or a star.
data Suspect {
  // Its index among all of the spots.
  number: Int,
  spot: Spot,
  // What a first look at the spot by itself has shown, and roughly how much light that has.
  verdict: Verdict,
  size: F64,
  // The indexes of the suspects whose light may reach it, including its own.
  near: List<Int> = [],
  // The light of its neighbors may have misled that first look.
  is_in_doubt: Bool = false,
  // The changes that it stands for, once they've been fitted.
  fitted: List<Neighbor> = [],
}

fn Suspect.new(number: Int, spots: [Spot], trails: [Trail], detector: Detector) -> Suspect {
  spot = spots[number]
  verdict = Verdict(spot, spots, backdrop_of(spot, trails, [], detector), detector)
  size = brightness(verdict.finding, detector.difference, detector.sigma)
  Suspect { number, spot, verdict, size }
}

// Roughly the size of the change that was found. A spot's own flux won't do, since a glow's fit can
// give one on a star's wings more than that star has.
fn brightness(finding: Finding, difference: Difference, sigma: F64) -> F64 {
  match finding {
    :spike => 0.0
    :spike_beside(lead) => lead.flux.abs()
    :star(Target { change, foreign, .. }) => {
      bell = Patch.gaussian(foreign.radius, sigma, change.x_offset, change.y_offset)
      aperture = Aperture(difference, bell, change.x, change.y)
      signal = aperture.signal(difference) - aperture.weights.dot(foreign)
      signal.abs() * bell.sum() / aperture.weights.dot(bell)
    }
  }
}

fn find_neighbors(edit suspects: [Suspect], detector: Detector) {
  (radius, reach) = (detector.square_radius(), backdrop_radius(detector))

  // Each is compared with all of the others, which is faster in a list of small items.
  changes = suspects.map(suspect => suspect.spot.change())
  indexes = List.filled_by(suspects.size, at => at)
  for at, Change { x, y, .. } in changes {
    near = indexes.filter(other => changes[other].steps_to(x, y) <= reach)

    // Thin light may be hidden on the slope of a brighter change that's in the same square.
    suspects[at].is_in_doubt = suspects[at].verdict.has_ray or near.any(other => {
      suspects[other].size > suspects[at].size and changes[other].steps_to(x, y) <= radius
    })

    suspects[at].near = near
  }
}

// A spike has no `target`. `fitted` has the changes that are to be taken off fainter suspects.
data Ruling { target: Target? = none, uncovered: Uncovered? = none, fitted: List<Neighbor> = [] }

// Judges a suspect without the light of the neighbors that have been fitted so far.
fn look_again(
  at: Int,
  suspects: [Suspect],
  trails: [Trail],
  profile: Profile?,
  detector: Detector,
) -> Ruling {
  Suspect { spot, verdict, near, is_in_doubt, .. } = suspects[at]
  rivals =
    near.filter(other => suspects[other].fitted.is_empty()).map(other => suspects[other].spot)
  var beside = near.flat_map(other => suspects[other].fitted), finding = verdict.finding
  if verdict.has_ray and finding is not :spike {
    if masked_neighbor(spot.change(), beside, profile, detector) is some(star) { beside.push(star) }
  }

  if is_in_doubt and not beside.is_empty() and not beside.any(star => star.stands_for(spot)) {
    finding = Verdict(spot, rivals, backdrop_of(spot, trails, beside, detector), detector).finding
  }

  var ruling = Ruling {}
  if finding is :spike_beside(lead) and not trails.any(trail => trail.has_piece(lead)) {
    star = uncover(lead, backdrop_of(lead, trails, beside, detector), detector) else return ruling
    ruling.uncovered = star
    neighbor = Neighbor(star.target, beside, profile, detector.difference) else return ruling
    ruling.fitted.push(neighbor)

    // The ray may have hit a fainter change too.
    beside.push(neighbor)
    finding = Verdict(spot, rivals, backdrop_of(spot, trails, beside, detector), detector).finding
  }

  :star(target) = take finding else return ruling
  if has_fainter_in_doubt(at, suspects)
      and Neighbor(target, beside, profile, detector.difference) is some(neighbor) {
    ruling.fitted.push(neighbor)
  }

  ruling.target = target
  ruling
}

// A fit is slow, so a star only gets one if another suspect needs its light taken off.
fn has_fainter_in_doubt(at: Int, suspects: [Suspect]) -> Bool {
  suspects[at].near.any(other => {
    other != at and suspects[other].is_in_doubt and suspects[other].size <= suspects[at].size
  })
}

fn backdrop_of(spot: Spot, trails: [Trail], neighbors: [Neighbor], detector: Detector) -> Backdrop {
  Backdrop {
    streaks: trail_light(trails, spot.x, spot.y, detector.square_radius()),
    neighbors: neighbor_light(neighbors, spot.x, spot.y, backdrop_radius(detector)),
  }
}
