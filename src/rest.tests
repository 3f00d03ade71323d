test "a total earns the days of the highest step that it reaches" {
  steps: Steps =
    [(21, 1), (36, 2), (51, 3), (66, 4)][..].map(((pitches, days)) => Step { pitches, days })
  totals = [0, 20, 21, 35, 36, 50, 51, 65, 66, 5_000]
  expect totals[..].map(thrown => days_off(steps, thrown)) == [0, 0, 1, 1, 2, 2, 3, 3, 4, 4]
  expect days_off([], 5_000) == 0
}
