import ./journey { Journey }
import ./meadow { MeadowNumber }
import ./night { time_after, time_per_drop }

test "hindsight agrees with playing the night" (number: MeadowNumber, drops: Drops, late: u8) {
  var journey = Journey(Meadow(number))
  journey.advance(9_000)
  journey.open_cap()
  journey.advance(30_000)
  if journey.can_go_on() { journey.go_on() } else { journey = Journey(Meadow(number)) }

  site = journey.tonight.site
  journey.advance(u16(time_after(drops) + Int(late) % time_per_drop))
  journey.open_cap()
  journey.advance(30_000)
  expect reach(journey.meadow, site, drops) == journey.heir().map(heir => heir - site.origin)
}
