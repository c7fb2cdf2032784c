import ./wind { Wind }

fn night_at(time: u16) -> Night {
  var night = Night(Site { origin: 0, wind: Wind(3), seed: 3 })
  night.advance(time)
  night
}

test "a sprout can't be opened" {
  var night = night_at(1_499)
  night.open(Meadow(3))
  expect night.stage() == :sprouting and night.spores.is_empty()
}

test "opening at once makes a hundred spores on the shortest stalk" {
  var night = night_at(1_500)
  night.open(Meadow(3))
  expect night.height() == 90 and night.spores.size == 100
}

test "forty drops of stalk leave sixty spores, whatever happens next" {
  var night = night_at(1_500 + 40 * 130 + 129)
  night.open(Meadow(3))
  night.advance(1_000)
  night.open(Meadow(3))
  expect night.stage() == :drifting and night.landed().size < 60
  night.advance(30_000)
  expect night.stage() == :settled
  expect night.height() == 210 and night.landed().size == 60
}

test "spores leave from the height that the stalk paid for, and only after the press" (time: u16) {
  var night = night_at(1_500 + time % 13_000)
  night.open(Meadow(3))
  expect not night.spores.is_empty()
  for spore in night.spores {
    expect spore.position(0).y == F64(night.height()) and spore.released_at > night.clock
  }
}

test "a mushroom that's never opened spends everything on its stalk" {
  var night = night_at(14_499)
  expect night.stage() == :rising and night.spore_water() == 1
  night.advance(1)
  expect night.stage() == :drifting and night.height() == 390
  night.advance(2_400)
  expect night.stage() == :settled and night.spores.is_empty()
}

test "a spore is counted from the millisecond that it lands, and at its own place" {
  var night = night_at(1_500 + 96 * 130)
  night.open(Meadow(3))
  var down = List<Int>()
  for spore in night.spores.sorted_by(spore => spore.lands_at) {
    night.advance(u16(spore.lands_at - 1 - night.clock))
    expect night.landed().sorted() == down.sorted() and night.stage() == :drifting
    night.advance(1)
    down.push(spore.place)
    expect night.landed().sorted() == down.sorted()
  }

  // They didn't land in the order that they're kept in.
  expect down.size == 4 and down != night.places() and night.stage() == :settled
}
