import ./rules/meadow { Meadow }
import ./rules/samples { rising_after }

test "the forecast counts down to a gust, and then sees it off" {
  wind = Wind(100)
  at = wind.gusts[0].arrives_at
  expect wind.gusts[0].strength == 340 and wind.gusts[1].strength == 195
  expect forecast(wind, at - 4_001) == "Light breeze"
  expect forecast(wind, at - 4_000) == "Fresh gust in 4 s"
  expect forecast(wind, at - 1) == "Fresh gust in 1 s"
  expect forecast(wind, at) == "Fresh gust now"
  expect forecast(wind, wind.gusts[1].arrives_at - 1_500) == "Soft gust in 2 s"
  expect forecast(wind, wind.gusts[2].arrives_at) == "Strong gust now"
}

test "in any wind, the forecast never calls it calm with a gust less than four seconds off" (
  seed: Int,
  time: u16,
) {
  wind = Wind(seed)
  if forecast(wind, time) == "Light breeze" {
    for ahead in 0..=4_000 by 100 { expect wind.speed_at(0, Int(time) + ahead) == wind.breeze }
  }
}

expect meters(0) == "0.00 m" and meters(3_074) == "3.07 m" and meters(11_995) == "12.00 m"

// The grass there is 118 mm tall, and ten drops take the cap from 90 mm to 120.
test "the advice follows the grass and the water" {
  meadow = Meadow(1)
  expect advice(rising_after([], 9, meadow: meadow)).ends_with("Rise above the grass.")
  expect advice(rising_after([], 10, meadow: meadow)).starts_with("Clear of the grass.")
  expect advice(rising_after([], 85, meadow: meadow)).starts_with("The water is running out.")
  expect advice(rising_after([], 100, meadow: meadow)) == "The stalk has drunk every drop."
}

test "spores that all fall on stone are counted, and come to nothing" {
  var journey = rising_after([], 60, meadow: Meadow.of(1, [(:stone, 100_000)]))
  journey.open_cap()
  journey.advance(2_400)
  expect advice(journey) == "0 in the cap · 40 in the air · 0 landed"
  journey.advance(30_000)
  expect advice(journey) == "0 in the cap · 0 in the air · 40 landed"
  expect outcome(journey) == "No spore found damp soil"
}

test "hindsight says which way the best moment lay" {
  reaches = [100, 0, 2_000, 1_900, 1_899]
  expect hindsight(0, reaches, 0) == "Opening 0.3 s later would have reached 2.00 m."
  expect hindsight(0, reaches, 2) == "That was the night’s best moment."
  expect hindsight(0, reaches, 3) == "Very nearly the night’s best: 2.00 m."
  expect hindsight(0, reaches, 4) == "Opening 0.3 s earlier would have reached 2.00 m."
  expect hindsight(0, reaches, 5) == "Opening 0.4 s earlier would have reached 2.00 m."
  expect hindsight(0, [0, 0], 1) == "No moment would have worked tonight."
}
