test "a patch holds its first millimeter, and not the one at its end" {
  meadow = Meadow.of(1, [(:stone, 100), (:damp, 50), (:pond, 10)])
  grounds = [-1, 0, 99, 100, 149, 150, 160].map(place => meadow.ground_at(place))
  expect grounds == [:damp, :stone, :stone, :damp, :damp, :pond, :dry]
}

test "a meadow starts on damp soil, and has no holes" (number: MeadowNumber) {
  meadow = Meadow(number)
  expect meadow.ground_at(0) == :damp
  expect meadow.end() >= downwind_edge
  for i in 1..meadow.patches.size { expect meadow.patches[i - 1].to == meadow.patches[i].from }
}

fn damp_centimeters(meadow: Meadow, from: Int) -> Int {
  List.filled_by(500, i => from + 10 * i).count(place => meadow.ground_at(place) == :damp)
}

test "damp soil gets scarcer, but never runs out" (number: MeadowNumber) {
  meadow = Meadow(number)
  expect damp_centimeters(meadow, 0) > damp_centimeters(meadow, 20_000) > 0
}

expect Meadow(7) == Meadow(7) and Meadow(7).patches != Meadow(8).patches
