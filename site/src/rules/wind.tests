const gust = Gust { arrives_at: 6_000, length: 1_000, strength: 300 }
const one_gust = Wind { breeze: 100, gusts: [gust] }

test "a gust swells and fades as it passes the mushroom" {
  speeds = [5_999, 6_000, 6_500, 7_000, 7_500, 8_000].map(time => one_gust.speed_at(0, time))
  expect speeds == [100, 100, 325, 400, 325, 100]
}

test "a gust travels half a meter each second" {
  expect one_gust.speed_at(-1_000, 5_000) == 400
  expect one_gust.speed_at(1_000, 9_000) == 400
}

test "a gust comes into sight four seconds early, two meters upwind" {
  expect one_gust.in_sight(1_999).is_empty()
  expect one_gust.in_sight(2_000) == [gust]
  expect gust.front(2_000) == -2_000
}

test "there's a lull between any two gusts" (seed: Int) {
  gusts = Wind(seed).gusts
  for i in 1..gusts.size {
    expect gusts[i - 1].front(gusts[i].arrives_at) > gusts[i - 1].length
  }
}
