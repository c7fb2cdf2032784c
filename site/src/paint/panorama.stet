// The whole journey as one long picture, from the first dusk to the last dawn.
import browser
import ../rules/gains { gain_of }
import ../rules/journey { Journey, most_nights }
import ../rules/rival { Rival }
import ../words
import ./air { Air }
import ./brush { Pen, in_meadow, label, serif }
import ./camera { Camera }
import ./color { pale }
import ./lettering { Lettering }
import ./scene { paint_generation, paint_land, paint_rivals }
import ./sky { paint_long_sky, paint_moon }
import ./spores { paint_counts, paint_flag, paint_spores }

const scale = 0.52
const caption_width = 170.0

// The picture takes in every spore and the rival's line, and has room for each night's caption.
pub fn panorama_camera(journey: Journey, rival: Rival) -> Camera {
  last_spore = F64(journey.landed().max() else 0)
  last_caption = caption_places(journey).last() else 0.0
  last = max(max(last_spore, last_caption), F64(rival.distance()))
  (left, right) = (-700.0, max(last + 600.0, 2_300.0))
  width = ((right - left) * scale).round()
  Camera { width, height: 460.0, ground: 360.0, center: (left + right) / 2.0, scale }
}

// A caption is over its mushroom, unless it has to make way for the one before.
fn caption_places(journey: Journey) -> List<F64> {
  var places = List<F64>(), first_free = 0.0
  for night in journey.nights() {
    place = max(F64(night.site.origin), first_free)
    places.push(place)
    first_free = place + caption_width / scale
  }

  places
}

pub fn paint_panorama(pen: Pen, camera: Camera, journey: Journey, rival: Rival) {
  meadow = journey.meadow
  paint_long_sky(pen, camera)
  paint_land(pen, camera, meadow, Air {}, 0.3)
  paint_rivals(pen, camera, rival.grown(most_nights))
  paint_rivals_flag(pen, camera, rival)
  for night in journey.nights() {
    paint_generation(pen, camera, meadow, night)
    in_meadow(pen, camera, () => paint_spores(pen, camera, meadow, night))
  }

  paint_counts(pen, camera, meadow, journey.landed())
  paint_flag(pen, camera, journey.distance(), words.meters(journey.distance()))
  paint_captions(pen, camera, journey)
  paint_ruler(pen, camera, journey)
}

// This flies between the captions and the tallest cap, and so well above the player's flag.
fn paint_rivals_flag(pen: Pen, camera: Camera, rival: Rival) {
  (x, top) = (camera.x_of(F64(rival.distance())), 122.0)
  pen.fill_style = pale.css(0.6)
  pen.fill_rect(x - 0.75, top, 1.5, camera.ground - top)
  label(pen, words.name_and_distance(rival), x, top, ink: "#1d1836", paper: pale.css())
}

fn paint_captions(pen: Pen, camera: Camera, journey: Journey) {
  places = caption_places(journey)
  pen.text_align = :center
  for i, night in journey.nights() {
    x = camera.x_of(places[i])
    paint_moon(pen, x, 40.0, 15.0, F64(i + 1) / F64(most_nights))
    pen.fill_style = "#f7eedb"
    pen.font = "600 19px {serif}"
    Lettering.write(pen, "Night {i + 1}", x, 82)
    pen.font = "italic 15px {serif}"
    hop = gain_of(journey.meadow, night).map(words.meters)
    Lettering.write(
      pen,
      "{night.spores.size.with_noun("spore", "spores")}, {hop else "none rooted"}",
      x,
      102,
    )
  }
}

fn paint_ruler(pen: Pen, camera: Camera, journey: Journey) {
  pen.fill_style = "#b9b2ae"
  pen.font = "14px {serif}"
  pen.text_align = :center
  for meter in 1..=((camera.right() - 100.0) / 1000.0).to_int_clamped() {
    x = camera.x_of(F64(meter) * 1000.0)
    pen.fill_rect(x - 0.5, camera.height - 8.0, 1, 8)
    Lettering.write(pen, "{meter} m", x, camera.height - 14.0)
  }

  pen.text_align = :left
  Lettering.write(
    pen,
    "When to Open the Parasol · Meadow {journey.meadow.number}",
    20,
    camera.height - 14.0,
  )
}
