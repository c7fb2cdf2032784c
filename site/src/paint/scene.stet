// The picture of the night that's being played.
import ../rules/gains { gain }
import ../rules/journey { Journey, most_nights }
import ../rules/meadow { Meadow }
import ../rules/night { Night, Pose }
import ../rules/rival { Rival }
import ../words
import ./air { Air }
import ./brush { Pen, in_meadow }
import ./camera { Camera }
import ./grass { paint_grass }
import ./gusts { paint_gusts }
import ./mushroom { paint_mushroom, paint_pale_mushroom }
import ./roots { paint_roots }
import ./sky { paint_hills, paint_moon, paint_sky }
import ./soil { paint_soil }
import ./spores { paint_counts, paint_flag, paint_heirs_flight, paint_spores }

pub fn paint_scene(
  pen: Pen,
  camera: Camera,
  journey: Journey,
  rival: Rival,
  twilight: F64,
  seconds: F64,
) {
  meadow = journey.meadow
  night = journey.tonight
  gusts = night.site.wind.in_sight(night.clock)
  air = Air { gusts, origin: night.site.origin, clock: night.clock, seconds }

  paint_sky(pen, camera, twilight, seconds)
  fullness = F64(journey.night_number()) / F64(most_nights)
  paint_moon(pen, camera.width * 0.86, camera.ground * 0.34, camera.ground * 0.05, fullness)
  paint_land(pen, camera, meadow, air, twilight)
  paint_rivals(pen, camera, rival.grown(journey.past.size))
  if rival.pose(journey) is some(pose) { paint_rivals(pen, camera, [pose]) }
  for earlier in journey.past { paint_generation(pen, camera, meadow, earlier) }
  paint_generation(pen, camera, meadow, night)
  in_meadow(pen, camera, () => paint_spores(pen, camera, meadow, night))
  paint_counts(pen, camera, meadow, night.landed())
  if journey.heir() is some(heir) {
    paint_flag(pen, camera, heir, words.meters(gain(night.site.origin, heir)))
  }
}

pub fn paint_land(pen: Pen, camera: Camera, meadow: Meadow, air: Air, twilight: F64) {
  paint_hills(pen, camera, twilight)
  in_meadow(pen, camera, () => {
    paint_grass(pen, camera, meadow, air)
    paint_soil(pen, camera, meadow, air.seconds)
    paint_gusts(pen, camera, air)
  })
}

// These go before anything of the player's, so that they hide none of it.
pub fn paint_rivals(pen: Pen, camera: Camera, poses: [Pose]) {
  for pose in poses {
    if not camera.sees(F64(pose.origin) - 250.0, F64(pose.origin) + 250.0) { continue }
    in_meadow(pen, camera, () => paint_pale_mushroom(pen, pose))
  }
}

pub fn paint_generation(pen: Pen, camera: Camera, meadow: Meadow, night: Night) {
  farthest = night.places().max() else night.site.origin
  if not camera.sees(F64(night.site.origin) - 250.0, F64(farthest) + 250.0) { return }
  in_meadow(pen, camera, () => {
    paint_heirs_flight(pen, camera, meadow, night)
    paint_roots(pen, night)
    paint_mushroom(pen, night.pose())
  })
}
