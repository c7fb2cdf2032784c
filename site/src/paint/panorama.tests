import ../rules/journey { played }
import ../rules/meadow { Meadow, MeadowNumber }
import ../rules/night { Drops }
import ./lettering { tally }

test "any journey's panorama takes in every spore, and the middle of its patch, where it's counted" (
  number: MeadowNumber,
  stalks: List<Drops>,
) {
  journey = played(Meadow(number), stalks)
  camera = panorama_camera(journey)
  for night in journey.nights() {
    for spore in night.spores { expect camera.left() < F64(spore.place) < camera.right() }
  }

  for (patch, _) in tally(journey.meadow, journey.nights()) {
    expect 10.0 < camera.x_of(F64(patch.from + patch.to) / 2.0) < camera.width - 10.0
  }
}
