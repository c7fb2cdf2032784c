import test_tabs { css, wait }
import ./playing { come_back_to }
import ./rules/journey { played }
import ./rules/meadow { Meadow }

with test_tabs

// The picture is 460 units high, and its counts and meter marks are in the last 100.
test "the zoom buttons are clear of the ground's counts and meter marks" {
  tab = come_back_to(played(Meadow(8), [16, 100]), is_on_ending: true)
  wait(1s)
  (picture, buttons) =
    (tab.bounding_box(css("#panorama")), tab.bounding_box(css(".zoomable-buttons")))
  ground = picture.y + picture.height * 360.0 / 460.0
  expect buttons.y + buttons.height <= ground or buttons.y >= picture.y + picture.height
}

// Any part of the picture can be dragged to any part of the frame, so no control may lie on that.
test "in any window, no button lies on the panorama or on another, and the zoom buttons work" {
  set_time_limit(120s)
  tab = come_back_to(played(Meadow(8), [16, 100]), is_on_ending: true, has_touch: each(false, true))
  for (width, height) in [
    (360, 640), (667, 375), (800, 600), (961, 600), (1_089, 600), (1_280, 800),
  ] {
    tab.resize(width, height)
    wait(1s)
    boxes = tab.bounding_boxes(css(".zoomable-frame, .ending button"))
    for i, box in boxes { expect not boxes[..i].any(other => other.overlaps(box)) }

    before = tab.bounding_box(css("#panorama")).width
    tab.click("Zoom in")
    wait(1s)
    expect tab.bounding_box(css("#panorama")).width > 1.5 * before
    tab.click("Zoom out")
  }
}
