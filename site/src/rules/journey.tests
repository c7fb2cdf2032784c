import ./census { by_patch }
import ./meadow { MeadowNumber }
import ./night { Drops, height_after, time_after }

fn play_night(edit journey: Journey, stalk_water: Drops) {
  journey.advance(u16(time_after(stalk_water)))
  journey.open_cap()
  journey.advance(30_000)
}

// The journey at its last dawn, after a night for each of these stalks, or fewer if the line ends.
pub fn played(meadow: Meadow, stalks: [Drops]) -> Journey {
  var journey = Journey(meadow)
  for stalk_water in stalks {
    if journey.is_over() { break }
    journey.go_on()
    play_night(edit journey, stalk_water)
  }

  journey
}

test "a meadow that's all damp is crossed in seven nights, each from the farthest spore" {
  var journey = Journey(Meadow.of(1, [(:damp, 100_000)]))
  for number in 1..=7 {
    expect journey.night_number() == number
    play_night(edit journey, 50)
    farthest = journey.tonight.places().max()
    expect journey.distance() == farthest and journey.is_over() == (number == 7)
    journey.go_on()
    if number < 7 { expect journey.tonight.site.origin == farthest }
  }

  expect journey.night_number() == 7
}

test "the line ends where no spore finds damp soil" {
  var journey = Journey(Meadow.of(1, [(:stone, 100_000)]))
  play_night(edit journey, 50)
  journey.go_on()
  expect journey.is_over() and journey.night_number() == 1 and journey.distance() == 0
}

test "the next night can't start while a spore is in the air" {
  var journey = Journey(Meadow.of(1, [(:damp, 100_000)]))
  journey.advance(8_000)
  journey.open_cap()
  while journey.heir() is none { journey.advance(100) }
  journey.go_on()
  expect journey.night_number() == 1 and not journey.is_over()
}

test "the score follows each spore that roots, up to the seventh night's last" {
  var journey = Journey(Meadow(1)), score = 0
  for drops in [17, 79, 24, 68, 49, 58, 20] {
    journey.go_on()
    journey.advance(u16(time_after(drops)))
    journey.open_cap()
    while journey.tonight.stage() != :settled {
      journey.advance(250)
      for spore in journey.tonight.spores {
        is_down = spore.lands_at <= journey.tonight.clock
        if is_down and journey.meadow.ground_at(spore.place) == :damp {
          score = max(score, spore.place)
        }
      }

      expect journey.distance() == score
    }
  }

  // The last heir is beyond its parent, and short of a spore that missed the damp soil.
  expect journey.is_over() and journey.night_number() == 7
  expect journey.tonight.site.origin < score < (journey.tonight.places().max() else 0)
}

test "every spore lands on one of the meadow's patches, within 20 seconds" (
  number: MeadowNumber,
  choices: List<Drops>,
) {
  var journey = Journey(Meadow(number))
  for stalk_water in choices {
    if journey.is_over() { break }
    play_night(edit journey, stalk_water)
    for spore in journey.tonight.spores {
      expect spore.place - journey.tonight.site.origin < 100_000 / most_nights
      expect spore.lands_at - spore.released_at < 20_000
    }

    counts = by_patch(journey.meadow, journey.tonight.landed())
    expect counts.sum(((_, count)) => count) == 100 - stalk_water
    journey.go_on()
  }
}

// The distance that a way of playing covers in twenty meadows.
fn total_distance(choose: fn(Journey) -> Drops) -> Int {
  var total = 0
  for number in 1..=20 {
    var journey = Journey(Meadow(number))
    while not journey.is_over() {
      journey.go_on()
      stalk_water = choose(journey)
      play_night(edit journey, stalk_water)
    }

    total += journey.distance()
  }

  total
}

// This is the page's advice: clear the grass, and then open just ahead of a gust.
fn follow_advice(journey: Journey) -> Drops {
  site = journey.tonight.site
  for drops in 0..90 {
    is_clear = F64(height_after(drops)) > journey.meadow.grass_at(F64(site.origin)) + 20.0
    is_due = site.wind.gusts.any(gust => 0 < gust.arrives_at - time_after(drops) < 600)
    if is_clear and is_due { return drops }
  }

  90
}

test "watching the grass and the wind beats opening at any fixed height" {
  set_time_limit(120s)
  advised = total_distance(follow_advice)
  for drops in 0..=90 by 15 { expect advised > total_distance(_ => drops) }
}
