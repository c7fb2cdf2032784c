import ../rules/journey { played }
import ../rules/meadow { Meadow, MeadowNumber }
import ../rules/night { Drops, time_after }
import ./lettering { tally }

type Pixels = Int where 240 <= it <= 4_000

test "on any night, any screen shows the rising cap, and then the place where its heir will grow" (
  number: MeadowNumber,
  earlier: List<Drops>,
  drops: Drops,
  width: Pixels,
  height: Pixels,
) {
  var journey = played(Meadow(number), earlier.first_items(6))
  if journey.can_go_on() { journey.go_on() } else { journey = Journey(Meadow(number)) }
  origin = F64(journey.tonight.site.origin)
  journey.advance(u16(time_after(drops)))
  rising = frame(journey, F64(width), F64(height))
  expect rising.left() < origin - 100.0 and rising.right() > origin + 100.0
  expect F64(journey.tonight.height() + 50) * rising.scale < rising.ground

  journey.open_cap()
  journey.advance(30_000)
  dawn = frame(journey, F64(width), F64(height))
  if journey.heir() is some(heir) { expect dawn.left() < F64(heir) < dawn.right() }
}

type Width = Int where 360 <= it <= 1_400

// A count's lozenge reaches 16 pixels to each side, and the flag's reaches 32.
fn check_short_flight(journey: Journey, width: Width, height: Pixels) {
  (origin, heir) = (journey.tonight.site.origin, journey.distance())
  if (heir + 5) / 10 - (origin + 5) / 10 > 200 { return }
  camera = frame(journey, F64(width), F64(height))
  expect camera.left() < F64(origin) - 100.0 and camera.x_of(F64(heir)) < F64(width - 32)
  for (patch, _) in tally(journey.meadow, [journey.tonight]) {
    if patch.from > heir { break }
    expect 16.0 < camera.x_of(F64(patch.from + patch.to) / 2.0) < F64(width - 16)
  }
}

test "any dawn within 2 m of its parent shows both mushrooms, and the counts from one to the other" (
  number: MeadowNumber,
  stalks: List<Drops>,
  width: Width,
  height: Pixels,
) {
  for nights in 1..=min(stalks.size, 7) {
    journey = played(Meadow(number), stalks[..nights])
    check_short_flight(journey, width, height)
    check_short_flight(journey, 360, 450)
  }
}

test "a flight that's shown as 2.00 m is within 2 m" {
  journey = played(Meadow(10), [12])
  expect journey.distance() == 2_004
  check_short_flight(journey, 360, 450)
}
