test "the forecast counts down to a gust, and then sees it off" {
  wind = Wind(100)
  at = wind.gusts[0].arrives_at
  expect wind.gusts[0].strength == 340 and wind.gusts[1].strength == 195
  expect forecast(wind, at - 4_001) == "Light breeze"
  expect forecast(wind, at - 4_000) == "Fresh gust in 4 s"
  expect forecast(wind, at - 1) == "Fresh gust in 1 s"
  expect forecast(wind, at) == "Fresh gust now"
  expect forecast(wind, wind.gusts[1].arrives_at - 1_500) == "Soft gust in 2 s"
  expect forecast(wind, wind.gusts[2].arrives_at) == "Strong gust now"
}

expect meters(0) == "0.00 m" and meters(3_074) == "3.07 m" and meters(11_995) == "12.00 m"
