const sigma = 1.2

// Two stars that overlap, whose noise is a five-hundredth of the brighter one's peak.
fn blend_with(thin: Patch) -> Patch {
  stars =
    Patch.moffat(8, sigma, 0.3, -0.2).scaled(2e4).plus(Patch.moffat(8, sigma, 3.0, 2.0).scaled(5e3))
  buried_light(stars.plus(thin), Patch.blank(8), Patch.filled_by(5, (_, _) => 1600.0), sigma)
}

expect blend_with(Patch.blank(8)).is_blank()

test "a hot pixel or a track on a star's core is found, and nothing else" {
  reach = each(0, 1, 3)
  thin = Patch.filled_by(8, (x, y) => if y == 0 and x.abs() <= reach { 5e3 } else { 0.0 })
  found = blend_with(thin)
  expect found.values.map(light => light > 0.0) == thin.cropped(5).values.map(light => light > 0.0)
  expect (found.sum() / thin.sum() - 1.0).abs() < 0.2
}
