// The picture of the night that's being played.
import ../rules/journey { Journey, most_nights }
import ./air { Air }
import ./brush { Pen, in_meadow }
import ./camera { Camera }
import ./grass { paint_grass }
import ./gusts { paint_gusts }
import ./mushroom { paint_mushroom }
import ./roots { paint_roots }
import ./sky { paint_hills, paint_moon, paint_sky }
import ./soil { paint_soil }

pub fn paint_scene(pen: Pen, camera: Camera, journey: Journey, twilight: F64, seconds: F64) {
  (site, clock) = (journey.tonight.site, journey.tonight.clock)
  air = Air { gusts: site.wind.in_sight(clock), origin: site.origin, clock, seconds }
  paint_sky(pen, camera, twilight, seconds)
  fullness = F64(journey.night_number()) / F64(most_nights)
  paint_moon(pen, camera.width * 0.84, camera.ground * 0.3, camera.ground * 0.05, fullness)
  paint_hills(pen, camera, twilight)
  in_meadow(pen, camera, () => {
    paint_grass(pen, camera, journey.meadow, air)
    paint_soil(pen, camera, journey.meadow, seconds)
    paint_gusts(pen, camera, air)
    paint_roots(pen, journey.tonight)
    paint_mushroom(pen, journey.tonight)
  })
}
