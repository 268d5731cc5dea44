test "a street has sixty holes, and the last hole ends the last street" {
  expect [0, 1, 60, 61, 120, 121].map(hole => hole_at(hole, :home, 121))
    == [(17.0, 18.0), (30.0, 18.0), (557.0, 18.0), (30.0, 58.0), (557.0, 58.0), (570.0, 58.0)]
  expect hole_at(61, :away, 61) == (570.0, 32.0)
}
