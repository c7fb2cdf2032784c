import ./wind { Wind }

fn night_at(time: u16) -> Night {
  var night = Night(Site { origin: 0, wind: Wind(3), seed: 3 })
  night.advance(time)
  night
}

test "a sprout can't be opened" {
  var night = night_at(1_499)
  night.open(Meadow(3))
  expect night.stage() == :sprouting and night.spores.is_empty()
}

test "opening at once makes a hundred spores on the shortest stalk" {
  var night = night_at(1_500)
  night.open(Meadow(3))
  expect night.height() == 90 and night.spores.size == 100
}

test "forty drops of stalk leave sixty spores, whatever happens next" {
  var night = night_at(1_500 + 40 * 130 + 129)
  night.open(Meadow(3))
  night.advance(1_000)
  night.open(Meadow(3))
  expect night.stage() == :drifting and night.landed().size < 60
  night.advance(30_000)
  expect night.stage() == :settled
  expect night.height() == 210 and night.landed().size == 60
}

test "a mushroom that's never opened spends everything on its stalk" {
  var night = night_at(14_499)
  expect night.stage() == :rising and night.spore_water() == 1
  night.advance(1)
  expect night.stage() == :drifting and night.height() == 390
  night.advance(2_400)
  expect night.stage() == :settled and night.spores.is_empty()
}
