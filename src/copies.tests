test "stars agree if many show a little or most show a lot, but not if a few do" {
  expect agreement_of(List.filled(49, 0.7)) > min_agreement
  expect agreement_of(List.filled(5, 9.0) + [F64.nan()]) > min_agreement
  expect agreement_of(List.filled(5, 90.0) + List.filled(44, 0.0)) < min_near_agreement
  expect agreement_of(List.filled(each(0, 4), 9.0)) == 0.0
}

test "votes that scatter by more than their noise need more in common" {
  votes = List.filled_by(48, at => if at % 3 < 2 { 3.0 } else { -3.0 })
  expect agreement_of(votes) < min_near_agreement
}
