fn bands(points: Points) -> List<Text> {
  Confidence.all.map(level => best_band(points, level).map(it => "{it.low}-{it.high}") else "never")
}

test "on the usual scale, the levels change over at two thirds and at four fifths" {
  expect bands(scoring.usual_points) == ["0-66", "67-80", "81-100"]
}

test "if every level has the same points, there's no reason to claim confidence" (stake: Stake) {
  flat = Points { guessing: stake, fairly_sure: stake, certain: stake }
  expect best_band(flat, :guessing)?.high == 100 and bands(flat)[1..] == ["never", "never"]
}

test "the bands cover every chance once" (points: Points) {
  var found = Confidence.all.filter_map(level => best_band(points, level))
  if best_band(points, none) is some(blank) { found.push(blank) }
  for percent in 0..=100 {
    expect found.count(band => band.low <= percent <= band.high) == 1
  }
}
