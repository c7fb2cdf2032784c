import test_tabs { BrowserTab, TestColor, css, wait }
import ./playing { begin, grow_to, open_game }

with test_tabs

// The color at a place and a height in millimeters, while the camera is close on the first
// mushroom. The sky is then 580 mm high and takes four fifths of the canvas.
fn color_at(tab: BrowserTab, place: Int, height: Int) -> TestColor {
  canvas = tab.bounding_box(css(".stage"))
  ground = canvas.height * 0.8
  scale = ground / 580.0
  tab.color_at(css(".stage"), canvas.width * 0.6 + F64(place) * scale, ground - F64(height) * scale)
}

fn is_warm(color: TestColor) -> Bool { color.r > color.b + 15 }

test "the picture has the stalk at its height, and moss and water where the rules do" {
  set_time_limit(120s)
  tab = begin()
  grow_to(tab, 40)
  expect is_warm(color_at(tab, 0, 215)) and not is_warm(color_at(tab, 0, 260))

  // The first meadow is damp up to 260 mm, dry up to 351, and then a pond.
  (moss, dust, pond) = (color_at(tab, 235, -4), color_at(tab, 300, -4), color_at(tab, 420, -30))
  expect moss.g > moss.r and moss.g > moss.b
  expect dust.r > dust.g and pond.b > pond.g
}

// Grass has little red in it, until a gust turns it silver.
fn silveriness(tab: BrowserTab, from: Int) -> Int {
  List.filled_by(12, i => color_at(tab, from + 11 * i, 60).r).sum() / 12
}

test "a gust shows in the grass upwind before it reaches the mushroom" {
  set_time_limit(120s)
  tab = begin()
  wait(1s)
  (upwind, downwind) = (silveriness(tab, -700), silveriness(tab, 200))

  // The first gust arrives after 4.15 seconds.
  wait(3s)
  expect silveriness(tab, -700) > upwind + 20
  expect silveriness(tab, 200) < downwind + 10
}

test "nothing that a person does at random breaks the page" {
  set_time_limit(5m)
  open_game().run_random_steps(40)
}
