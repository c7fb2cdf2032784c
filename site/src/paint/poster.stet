// The title screen's picture, of one parasol that sheds spores forever.
import ../rules/journey { Journey }
import ../rules/meadow { Meadow }
import ../rules/night { time_after }
import ../rules/wind { Gust }
import ./air { Air }
import ./brush { Pen, in_meadow }
import ./camera { Camera }
import ./mushroom { paint_mushroom }
import ./roots { paint_roots }
import ./scene { paint_land }
import ./sky { paint_sky }
import ./spores { paint_flying }

// This night was picked for its looks.
pub fn poster_journey() -> Journey {
  var journey = Journey(Meadow(9))
  journey.advance(u16(time_after(50)))
  journey.open_cap()
  journey.advance(30_000)
  journey
}

pub fn paint_poster(pen: Pen, width: F64, height: F64, journey: Journey, seconds: F64) {
  ground = height * 0.85
  scale = min(ground / 640.0, width / 520.0)
  camera = Camera { width, height, ground, center: 0.28 * width / scale, scale }
  slow_time = (seconds * 450.0).to_int_clamped()
  gust = Gust { arrives_at: 1_000, length: 1_100, strength: 260 }

  paint_sky(pen, camera, 0.85, seconds)
  air = Air { gusts: [gust], clock: (slow_time + 4_000) % 11_000 - 2_000, seconds }
  paint_land(pen, camera, journey.meadow, air, 0.85)
  in_meadow(pen, camera, () => {
    for i, spore in journey.tonight.spores {
      for head_start in [977, 1_531, 2_203] {
        flown = (slow_time + i * head_start) % (spore.lands_at - spore.released_at)
        paint_flying(pen, spore, spore.released_at + flown, 1.0 / scale)
      }
    }

    paint_roots(pen, journey.tonight)
    paint_mushroom(pen, journey.tonight.pose())
  })
}
