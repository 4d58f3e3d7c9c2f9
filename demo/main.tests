import system { FakeStdout }

test "the locator finds the toy on a small mat, and keeps up with it" {
  set_time_limit(120s)

  var stdout = FakeStdout.new()
  seed = each(1..=3)
  score = with Console = edit stdout { follow(size: 48, moves: 20_000, seed: seed) }
  expect score.close >= 18_000 and score.exact >= 12_000

  // A slip inside a patch can't be seen at once, so the spot is sometimes a cell off. Honest
  // probabilities say how often. This checks the model itself, which the plain version shares. Over
  // 200 seeds, the gap had a mean near 0 and a standard deviation of 186, and this allows four.
  expect (F64(score.exact) - score.predicted).abs() <= 750.0
}

test "the locator finds a toy whose heading is unknown, and keeps up with it" {
  set_time_limit(120s)

  var stdout = FakeStdout.new()
  close = with Console = edit stdout { follow_heading(size: 32, drives: 200, seed: each(1..=3)) }
  expect close >= 150
}
