import random

// A square grid of stars that are each known to 2%.
fn witnesses_of(side: Size, seed: Int, change_at: fn(Int, Int) -> F64) -> List<Witness> {
  var rng = random.new(seed)
  List.filled_by(side * side, n => {
    change = change_at(n % side, n / side) + 0.02 * rng.normal()
    Witness { x: n % side, y: n / side, change, error: 0.02, is_listed: change.abs() > 0.1 }
  })
}

test "nine stars that change together are a patch, however large the field, and two aren't" {
  (side, change) = (each(7, 100), each(-0.2, 0.2))
  (columns, rows) = each((3, 3), (2, 1))
  witnesses = witnesses_of(side, 0, (x, y) => if x < columns and y < rows { change } else { 0.0 })
  expect has_patch(witnesses, 0.01) == (rows == 3)
  expect not has_patch(witnesses, 0.1)
}

test "waves over a whole field mottle it, unless they're within the tolerance" {
  witnesses = witnesses_of(7, 0, (x, y) => 0.08 * F64(x).sin() + 0.04 * F64(y).cos())
  expect is_mottled(witnesses, 0.01) and not is_mottled(witnesses, 0.05)
}

test "scattered variables are taken for cloud in under one field in a hundred" {
  var rng = random.new(1), alarms = 0
  share = each(0.05, 0.3)
  for seed in 0..1000 {
    witnesses = witnesses_of(7, seed, (_, _) => if rng.chance(share) { -0.3 } else { 0.0 })
    alarms += Int(has_patch(witnesses, 0.01) or is_mottled(witnesses, 0.01))
  }

  expect alarms < 10
}

test "stars that are too few, or exactly alike, show no cloud" {
  witnesses = witnesses_of(each(0, 1, 2, 7), 0, (_, _) => 0.0)
    .map(witness => Witness { ..witness, change: -0.5, is_listed: true })
  expect not has_patch(witnesses, 0.01) and not is_mottled(witnesses, 0.01)
}

expect (combined_chance([0.25]) - 0.25).abs() < 1e-12
