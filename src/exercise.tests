import ./helpers { markers_at, tract_of }

const short_tract = tract_of(100, 90, [:from_west(0, 50)])

test "a marker stands between the tract's corners, as measured" {
  expect is_playable(["Hint"], short_tract, markers_at([0.01, 89.99]))
  expect not is_playable(["Hint"], short_tract, markers_at([50, each(0, 90, 95)]))
}

test "an exercise needs a hint, a deed and a marker" {
  expect not is_playable([], short_tract, markers_at([50]))
  expect not is_playable(["Hint"], tract_of(100, 90, []), markers_at([50]))
  expect not is_playable(["Hint"], short_tract, [])
}
