import ../rules/journey { played }
import ../rules/meadow { Meadow, MeadowNumber }
import ../rules/night { Drops }
import ../rules/rival { Rival }
import ./lettering { tally }

test "any journey's panorama takes in the rival, every spore, and the place where it's counted" (
  number: MeadowNumber,
  stalks: List<Drops>,
  rivals: List<Drops>,
) {
  journey = played(Meadow(number), stalks)
  rival = Rival.of(:challenger, journey.meadow, played(journey.meadow, rivals + [100]).stalks())
    else panic("a finished journey races")
  camera = panorama_camera(journey, rival)

  // The rival's flag reaches 100 pixels to each side.
  expect 100.0 < camera.x_of(F64(rival.distance())) < camera.width - 100.0
  for night in journey.nights() {
    for spore in night.spores { expect camera.left() < F64(spore.place) < camera.right() }
  }

  for (patch, _) in tally(journey.meadow, journey.nights()) {
    expect 10.0 < camera.x_of(F64(patch.from + patch.to) / 2.0) < camera.width - 10.0
  }
}
