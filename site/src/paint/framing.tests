import ../rules/journey { played }
import ../rules/meadow { Meadow, MeadowNumber }
import ../rules/night { Drops, time_after }

type Pixels = Int where 240 <= it <= 4_000

test "on any night, any screen shows the rising cap, and then the place where its heir will grow" (
  number: MeadowNumber,
  earlier: List<Drops>,
  drops: Drops,
  width: Pixels,
  height: Pixels,
) {
  var journey = played(Meadow(number), earlier.first_items(6))
  if journey.can_go_on() { journey.go_on() } else { journey = Journey(Meadow(number)) }
  origin = F64(journey.tonight.site.origin)
  journey.advance(u16(time_after(drops)))
  rising = frame(journey, F64(width), F64(height))
  expect rising.left() < origin - 100.0 and rising.right() > origin + 100.0
  expect F64(journey.tonight.height() + 50) * rising.scale < rising.ground

  journey.open_cap()
  journey.advance(30_000)
  dawn = frame(journey, F64(width), F64(height))
  if journey.heir() is some(heir) { expect dawn.left() < F64(heir) < dawn.right() }
}
