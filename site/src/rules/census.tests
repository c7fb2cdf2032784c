fn sample() -> Meadow {
  Meadow.of(1, [(:dry, 100), (:damp, 100), (:stone, 100), (:damp, 100), (:pond, 100)])
}

// These are out of order, two share a place, and the farthest of all is in the pond.
const places = [450, 350, 10, 399, 150, 399, 200, 400, 20, 99]

test "spores are counted by the ground that they're on" {
  expect Census.of(sample(), places) == Census { damp: 4, dry: 3, stone: 1, pond: 2 }
  expect Census.of(sample(), []) == Census {}
}

test "spores are counted by patch" {
  counts = by_patch(sample(), places).map(((patch, count)) => (patch.from, count))
  expect counts == [(0, 3), (100, 1), (200, 1), (300, 3), (400, 2)]
  expect by_patch(sample(), [99, 400]).map(((patch, _)) => patch.from) == [0, 400]
  expect by_patch(sample(), []).is_empty()
}

test "the farthest spore on damp soil is chosen over a farther one in the pond" {
  expect farthest_on_damp(sample(), places) == 399
  expect farthest_on_damp(sample(), [10, 250, 450, 9_999_999]) is none
  expect farthest_on_damp(sample(), []) is none
}
