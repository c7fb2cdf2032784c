import test_tabs { BrowserTab, TestColor, css, wait }
import ./paint/camera { Camera }
import ./playing { Lockstep, begin, come_back_to, grow_to, keep, open_game, play_night }
import ./rules/journey { Journey, played }
import ./rules/meadow { Meadow }
import ./rules/samples { rising_after }

with test_tabs

// The color at a place and a height in millimeters, while the camera is close on the first
// mushroom. The sky is then 580 mm high and takes four fifths of the canvas.
fn color_at(tab: BrowserTab, place: Int, height: Int) -> TestColor {
  canvas = tab.bounding_box(css(".stage"))
  ground = canvas.height * 0.8
  scale = ground / 580.0
  tab.color_at(css(".stage"), canvas.width * 0.6 + F64(place) * scale, ground - F64(height) * scale)
}

fn is_warm(color: TestColor) -> Bool { color.r > color.b + 15 }

test "the picture has the stalk at its height, and moss and water where the rules do" {
  set_time_limit(120s)
  tab = begin()
  grow_to(tab, 40)
  expect is_warm(color_at(tab, 0, 215)) and not is_warm(color_at(tab, 0, 260))

  // The first meadow is damp up to 260 mm, dry up to 351, and then a pond.
  (moss, dust, pond) = (color_at(tab, 235, -4), color_at(tab, 300, -4), color_at(tab, 420, -30))
  expect moss.g > moss.r and moss.g > moss.b
  expect dust.r > dust.g and pond.b > pond.g
}

fn is_pale(color: TestColor) -> Bool { color.r > 110 and color.b > color.r }

// In meadow 8, 50 drops take root at 1,419 mm, and the wild parasol's 60 at 1,356.
test "the rival's mushroom grows at its own place on the player's clock, and behind the player's" {
  set_time_limit(120s)
  tab = come_back_to(rising_after([50], 40))
  wait(500ms)
  expect is_pale(color_at(tab, -63, 215)) and not is_pale(color_at(tab, -63, 280))

  // It stops at 270 mm, and its cap spreads behind the player's stalk.
  keep(tab, rising_after([50], 90))
  tab.reload()
  wait(500ms)
  expect is_pale(color_at(tab, -120, 280)) and not is_pale(color_at(tab, -63, 360))
  expect is_pale(color_at(tab, -20, 280)) and is_warm(color_at(tab, 1, 280))
}

// Grass has little red in it, until a gust turns it silver.
fn silveriness(tab: BrowserTab, from: Int) -> Int {
  List.filled_by(12, i => color_at(tab, from + 11 * i, 60).r).sum() / 12
}

test "a gust shows in the grass upwind before it reaches the mushroom" {
  set_time_limit(120s)
  tab = begin()
  wait(1s)
  (upwind, downwind) = (silveriness(tab, -700), silveriness(tab, 200))

  // The first gust arrives after 4.15 seconds.
  wait(3s)
  expect silveriness(tab, -700) > upwind + 20
  expect silveriness(tab, 200) < downwind + 10
}

// Whether a bright line crosses the sky above a place. A streak is up to 4 mm thick.
fn has_streak(tab: BrowserTab, place: Int) -> Bool {
  reds = List.filled_by(100, i => color_at(tab, place, 270 + 2 * i).r)
  List.filled_by(96, i => reds[i + 2] - max(reds[i], reds[i + 4])).any(rise => rise > 15)
}

test "every gust that a rising mushroom can catch shows upwind first, in the grass and the sky" {
  set_time_limit(4m)
  var play = Lockstep()
  for arrives_at in [4_153, 8_060, 11_683] {
    play.run_to(arrives_at - 1_900)
    calm = silveriness(play.tab, -700)
    expect not has_streak(play.tab, -550)
    play.run_to(arrives_at - 500)
    expect silveriness(play.tab, -700) > calm + 15
    expect has_streak(play.tab, -550)
  }
}

// Whether anything gold is drawn at a place, within seven pixels above a level on the canvas.
fn has_gold(tab: BrowserTab, camera: Camera, place: F64, level: F64) -> Bool {
  colors = List.filled_by(8, up => tab.color_at(css(".stage"), camera.x_of(place), level - F64(up)))
  colors.any(color => color.r > 200 and is_warm(color))
}

test "spores and the flag are drawn where they landed, and the next night's gusts come there" {
  set_time_limit(4m)
  tab = begin()
  play_night(tab, 64)
  wait(3s)

  var journey = played(Meadow(1), [64])
  canvas = tab.bounding_box(css(".stage"))
  camera = frame(journey, canvas.width, canvas.height)
  expect has_gold(tab, camera, 1_120.0, camera.ground)
  expect not has_gold(tab, camera, 1_300.0, camera.ground)
  expect has_gold(tab, camera, 3_249.0, camera.ground - 44.0)
  expect not has_gold(tab, camera, 1_300.0, camera.ground - 14.0)

  // The tests that read the counts paint no text, so this looks for the ink on a green lozenge.
  // The damp patch from 659 to 840 has nine spores.
  middle = camera.x_of(749.5)
  greens = List.filled_by(
    17,
    i => tab.color_at(css(".stage"), middle + F64(i - 8), camera.ground + 51.0).g,
  )
  expect greens[0] > 200 and greens[16] > 200 and greens.any(green => green < 130)

  tab.click("Next night")
  journey.go_on()
  wait(2s)
  calm = silveriness(tab, -700)
  wait(Duration.from_ms(journey.tonight.site.wind.gusts[0].arrives_at - 2_100))
  expect silveriness(tab, -700) > calm + 15
}

test "a spore in flight is drawn where it is, and not yet where it will land" {
  set_time_limit(4m)
  var play = Lockstep()
  play.run_to(11_500)
  play.open_cap()
  play.run_to(14_000)

  // The night stands still while the camera comes to rest.
  play.tab.press("p")
  wait(3s)
  (night, canvas) = (play.journey.tonight, play.tab.bounding_box(css(".stage")))
  camera = frame(play.journey, canvas.width, canvas.height)
  expect night.spores.size == 24 and night.landed().is_empty()
  for spore in night.spores {
    at = spore.position(night.clock)
    expect play.tab.color_at(
      css(".stage"),
      camera.x_of(at.x),
      camera.ground - at.y * camera.scale,
    ).r > 230
  }

  bound_for = night.places()
    .filter(place => play.journey.meadow.ground_at(place) == :damp and F64(place) < camera.right())
  expect not bound_for.is_empty()
  for place in bound_for {
    expect not has_gold(play.tab, camera, F64(place), camera.ground)
  }
}

test "nothing that a person does at random breaks the page" {
  set_time_limit(5m)
  open_game().run_random_steps(40)
}
