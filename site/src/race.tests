// The race as the page shows it, from the title screen to each dawn.
import test_tabs { css, wait }
import ./measuring { check_no_overlaps }
import ./playing { come_back_to, grow_to, keep, open_game, standings, wait_for_dawn }
import ./rules/journey { played }
import ./rules/meadow { Meadow }
import ./rules/samples { long_stalks, rising_after }

with test_tabs

test "the title screen names the wild parasol, whose total moves only at the player's dawn" {
  set_time_limit(4m)
  tab = open_game("/?meadow=8")
  expect tab.texts(css(".cover .rival")) == ["Your rival: The wild parasol, 13.16 m"]
  tab.click("Begin")
  grow_to(tab, 16)
  tab.click("Open the parasol")
  while tab.count(css(".dawn")) == 0 {
    expect tab.texts(css("header .rival")) == ["The wild parasol 0.00 m"]
    wait(500ms)
  }

  expect standings(tab) == ["4.03 m", "The wild parasol 1.36 m", "2.67 m ahead"]
  tab.click("Next night")
  expect standings(tab) == ["4.03 m", "The wild parasol 1.36 m"]
  wait_for_dawn(tab)
  expect standings(tab) == ["4.03 m", "The wild parasol 2.12 m", "1.91 m ahead"]
}

test "in any window, the dawn report has the lead, and covers none of the top bar" {
  set_time_limit(120s)
  tab = come_back_to(played(Meadow(8), long_stalks), has_touch: each(false, true))
  wait(1s)
  for (width, height) in [
    (360, 640), (667, 375), (720, 900), (800, 600), (1_088, 600), (1_280, 400),
  ] {
    tab.resize(width, height)
    expect standings(tab) == ["23.21 m", "The wild parasol 13.16 m", "10.05 m ahead"]
    expect not tab.overflows_horizontally(css("html, .dawn"))
    expect tab.bounding_box(css(".lead")).height < 25.0
    boxes = tab.bounding_boxes(css(".progress, header .rival, .meadow, .tools, .dawn"))
    expect boxes.all(box => box.y >= 0.0)
    check_no_overlaps(boxes)
  }
}

test "the gauge marks the wild parasol's drops once its cap has opened, clear of the buttons" {
  set_time_limit(120s)
  tab = come_back_to(rising_after([], 59), has_touch: each(false, true))
  expect tab.count(css(".mark")) == 0
  keep(tab, rising_after([], 60))
  tab.reload()
  expect tab.texts(css(".mark")) == ["60"]
  for (width, height) in [(360, 640), (667, 375), (1_280, 800)] {
    tab.resize(width, height)
    (bar, mark) = (tab.bounding_box(css(".water .bar")), tab.bounding_box(css(".mark")))
    expect (mark.x + mark.width / 2.0).is_near(bar.x + 0.6 * bar.width, 1.0)
    expect mark.y + mark.height <= F64(height)
    expect not tab.bounding_boxes(css(".dock button, .gauge p")).any(box => box.overlaps(mark))
  }
}

// The wild parasol's second mushroom is at 1,356 mm, and the map shows 2,500 mm upwind.
test "the map has the rival's mushroom at its own place and height, while it's in range" {
  set_time_limit(120s)
  tab = come_back_to(rising_after([40], 75))
  map = tab.bounding_box(css(".lookout svg"))
  (own, rivals) = (tab.bounding_box(css(".stalk")), tab.bounding_box(css("svg .rival")))
  gap = rivals.x + rivals.width / 2.0 - own.x - own.width / 2.0
  expect gap.is_near((1_356.0 - 846.0) * map.width / 8_500.0, 1.0)
  expect rivals.height.is_near(270.0 * map.height / 500.0, 1.0)

  keep(tab, rising_after([16], 75))
  tab.reload()
  expect tab.is_visible("Continue") and tab.count(css("svg .rival")) == 0
}
