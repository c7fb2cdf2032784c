import test_tabs { css, wait }
import ./playing { come_back_to }
import ./rules/journey { played }
import ./rules/meadow { Meadow }

with test_tabs

// The picture is 460 units high, and its counts and meter marks are in the last 100.
test "the zoom buttons are clear of the ground's counts and meter marks" {
  tab = come_back_to(played(Meadow(8), [16, 100]), is_on_ending: true)
  wait(1s)
  (picture, buttons) =
    (tab.bounding_box(css("#panorama")), tab.bounding_box(css(".zoomable-buttons")))
  ground = picture.y + picture.height * 360.0 / 460.0
  expect buttons.y + buttons.height <= ground or buttons.y >= picture.y + picture.height
}
