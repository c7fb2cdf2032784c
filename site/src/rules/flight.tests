import ./meadow { MeadowNumber }

fn site_of(seed: Int) -> Site { Site { origin: 0, wind: Wind(seed), seed } }

fn mean_distance(meadow: Meadow, site: Site, height: Int, opened_at: Int) -> Int {
  List.filled_by(30, i => fly(meadow, site, height, opened_at, i).place).sum() / 30
}

test "a spore leaves the opening cap, and is last seen where it's counted" (
  number: MeadowNumber,
  index: u8,
) {
  spore = fly(Meadow(number), site_of(number), 300, 5_000, index)
  expect 5_700 <= spore.released_at <= 7_400
  expect spore.position(0).y == 300.0
  expect spore.position(spore.lands_at - 1).y > 0.0
  expect spore.position(spore.lands_at) == Point { x: F64(spore.place), y: 0.0 }
}

// `fly` clamps the landing place and ends the path there, so the claims about those would still
// hold if a spore were counted far from where the wind had taken it.
test "a spore drifts downwind a step at a time, and doesn't jump to its landing place" (
  number: MeadowNumber,
  origin: u16,
  index: u8,
) {
  site = Site { ..site_of(number), origin }
  spore = fly(Meadow(number), site, 300, 5_000, index)
  expect 0.0 < spore.path[0].x - F64(origin) <= 60.0
  for step in 1..spore.path.size {
    (from, to) = (spore.path[step - 1].x, spore.path[step].x)
    time = spore.released_at + 100 * (step - 1)
    carried = 0.1 * F64(site.wind.speed_at(from.to_int_clamped() - origin, time))

    // Fluttering adds or takes a fifth, and deep grass leaves a fifth. The last place is rounded.
    expect 0.2 * 0.8 * carried - 1.0 < to - from < 1.2 * carried + 0.001
  }
}

test "spores that clear the grass go several times as far" (number: MeadowNumber) {
  (meadow, site) = (Meadow(number), site_of(number))
  grass = meadow.grass_at(0.0).to_int_clamped()
  above = mean_distance(meadow, site, grass + 150, 0)
  expect above > 3 * mean_distance(meadow, site, grass / 2, 0)
}

test "opening into a gust beats opening into the breeze" (number: MeadowNumber) {
  (meadow, site) = (Meadow(number), site_of(number))
  in_gust = mean_distance(meadow, site, 330, site.wind.gusts[0].arrives_at - 500)
  expect in_gust > mean_distance(meadow, site, 330, 0)
}
