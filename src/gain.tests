const surface = Surface { width: 500, height: 500, degree: 2 }

// Five rows of five stars that are each known to 2%.
fn readings_of(gain_at: fn(F64, F64) -> F64) -> List<GainReading> {
  List.filled_by(25, n => {
    star = Star { x: 50 + 100 * (n % 5), y: 50 + 100 * (n / 5) }
    gain = gain_at(F64(star.x) / 500.0, F64(star.y) / 500.0)
    GainReading { star, gain, relative_variance: 0.02 * 0.02 }
  })
}

test "a star that has changed is outvoted, wherever it is and however well it's known" {
  var readings = readings_of((_, _) => 3.0)
  changed = each(0..25)
  readings[changed].gain *= each(0.9, 1.1)
  readings[changed].relative_variance = each(1e-4, 1e-10)
  consensus = try find_consensus(readings, surface)
  expect consensus.outliers == [changed]
  expect (consensus.gain_at(0, 0) - 3.0).abs() < 1e-9
}

test "thin cloud is followed, and isn't taken for a change" {
  readings = readings_of((x, y) => 1.0 - 0.3 * x * y)
  consensus = try find_consensus(readings, surface)
  expect consensus.outliers.is_empty()
  expect (consensus.gain_at(450, 450) - readings[24].gain).abs() < 1e-9
}

test "a lone star decides a constant gain" {
  consensus = try find_consensus(readings_of((_, _) => 3.0)[..1], surface)
  expect consensus.outliers.is_empty() and (consensus.gain_at(9, 9) - 3.0).abs() < 1e-9
}
