// The panorama as it's shown: its marks, its tour and its fit.
import test_tabs { BrowserTab, css, wait }
import ./measuring { across, check_no_overlaps, ground_level, panorama_color, panorama_unit }
import ./paint/lettering { FakeLettering, Lettering }
import ./playing { begin, come_back_to, end_journey, play_night }
import ./rules/journey { played }
import ./rules/meadow { Meadow }
import ./rules/night { Drops }
import ./rules/samples { long_stalks }

with test_tabs

test "the zoom buttons are clear of the ground's counts and meter marks" {
  tab = come_back_to(played(Meadow(8), [16, 100]), is_on_ending: true)
  wait(1s)
  (picture, buttons) =
    (tab.bounding_box(css("#panorama")), tab.bounding_box(css(".zoomable-buttons")))
  ground = picture.y + ground_level * panorama_unit(tab)
  expect buttons.y + buttons.height <= ground or buttons.y >= picture.y + picture.height
}

// Any part of the picture can be dragged to any part of the frame, so no control may lie on that.
test "in any window, no button lies on the panorama or on another, and the zoom buttons work" {
  set_time_limit(120s)
  tab = come_back_to(played(Meadow(8), [16, 100]), is_on_ending: true, has_touch: each(false, true))
  for (width, height) in [
    (360, 640), (667, 375), (800, 600), (961, 600), (1_089, 600), (1_280, 800),
  ] {
    tab.resize(width, height)
    wait(1s)
    check_no_overlaps(tab.bounding_boxes(css(".zoomable-frame, .ending button")))

    before = tab.bounding_box(css("#panorama")).width
    tab.click("Zoom in")
    wait(1s)
    expect tab.bounding_box(css("#panorama")).width > 1.5 * before
    tab.click("Zoom out")
  }
}

test "the panorama has the rival's pale mushrooms, and a flag for each line, even one that died out"
    with Lettering = FakeLettering() {
  set_time_limit(120s)
  tab = come_back_to(played(Meadow(8), [16, 40, 100]), is_on_ending: true)
  writings = Lettering.collect()
  for (text, place) in [("4.79 m", 4_788), ("The wild parasol, 13.16 m", 13_160)] {
    flags = writings.filter(writing => writing.text == text)
    expect flags.size == 1 and F64(flags[0].x).is_near(across(place), 4.0)
  }

  tab.press_in(css(".zoomable-frame"), "0")
  tab.resize(4_000, 600)
  wait(1s)

  // A pale cap is bluer than the sky, even at dusk.
  caps = [0, 700, 1_356, 2_118, 3_446, 4_162, 5_694, 7_000, 9_270, 13_160].filter(
    place => panorama_color(tab, place + 30, 208.0).b > 170
  )

  expect caps == [0, 1_356, 2_118, 3_446, 4_162, 5_694, 9_270]
}

// A flag is 22 units high, and a caption's last line is at 102.
test "two flags at one place hide neither each other nor a caption"
    with Lettering = FakeLettering() {
  _ = come_back_to(played(Meadow(8), [60; 7]), is_on_ending: true)
  flags = Lettering.collect().filter(writing => writing.text.ends_with("13.16 m"))
  expect flags.size == 2 and flags[0].x == flags[1].x
  expect 102 + 22 <= flags[0].y < flags[1].y - 22
}

fn is_in_view(tab: BrowserTab, place: Int) -> Bool {
  (frame, picture) = (tab.bounding_box(css(".panorama")), tab.bounding_box(css("#panorama")))
  x = picture.x + across(place) * panorama_unit(tab)
  frame.x + 40.0 < x < frame.x + frame.width - 40.0
}

// The first is ahead of the rival, and the second is far behind it.
test "the tour goes from the start to the player's flag within 20 seconds, and stays there" {
  set_time_limit(4m)
  stalks: List<Drops> = each(long_stalks, [16, 40, 100])
  journey = played(Meadow(8), stalks)
  tab = come_back_to(journey, is_on_ending: true)
  tab.resize(each(360, 1_280), 640)
  tab.reload()
  wait(250ms)
  expect is_in_view(tab, 0) and not is_in_view(tab, journey.distance())
  for time in [19_750ms, 10s] {
    wait(time)
    expect is_in_view(tab, journey.distance())
  }
}

test "with reduced motion, the panorama shows its left end and stays there" {
  set_time_limit(120s)
  tab = come_back_to(played(Meadow(8), long_stalks), is_on_ending: true)
  tab.set_reduced_motion(true)
  tab.reload()
  wait(250ms)
  (frame, picture) = (tab.bounding_box(css(".panorama")), tab.bounding_box(css("#panorama")))
  expect picture.x.is_near(frame.x, 1.0) and picture.width > 2.0 * frame.width
  wait(20s)
  expect tab.bounding_box(css("#panorama")) == picture
}

test "the panorama travels until it's touched, and the meadow can then be tried again" {
  set_time_limit(4m)
  tab = begin()
  play_night(tab, 17)
  end_journey(tab, shown_for: 0s)
  start = tab.bounding_box(css("#panorama"))
  wait(2s)
  expect tab.bounding_box(css("#panorama")).x < start.x
  tab.point_at(css(".panorama"), 300.0, 100.0)
  tab.pointer_down()
  tab.point_at(css(".panorama"), 340.0, 100.0)
  tab.pointer_up()
  wait(1s)
  held = tab.bounding_box(css("#panorama"))
  wait(2s)
  expect tab.bounding_box(css("#panorama")) == held

  tab.press("space")
  tab.click("Try this meadow again")
  expect tab.texts(css(".progress p")) == ["Night 1 of 7", "0.00 m"]
}

test "a phone that's turned on its side still shows the panorama from the sky to the soil" {
  set_time_limit(4m)
  tab = begin()
  tab.resize(360, 740)
  end_journey(tab)
  tab.resize(740, 360)
  wait(500ms)
  (frame, picture) = (tab.bounding_box(css(".panorama")), tab.bounding_box(css("#panorama")))
  expect picture.height <= frame.height + 1.0
}

// The picture is as large as it can be with all its height in view, and has no gap at one end.
fn check_fit(tab: BrowserTab) {
  (frame, picture) = (tab.bounding_box(css(".panorama")), tab.bounding_box(css("#panorama")))
  expect picture.height.is_near(frame.height, 1.0) and picture.y.is_near(frame.y, 1.0)
  spare = frame.width - picture.width
  if spare > 0.0 {
    expect picture.x.is_near(frame.x + spare / 2.0, 1.0)
  } else {
    expect frame.x + spare - 1.0 <= picture.x <= frame.x + 1.0
  }
}

fn check_fit_in_each_window(tab: BrowserTab) {
  for (width, height) in [(740, 360), (360, 740), (2_400, 500), (320, 568), (1_280, 800)] {
    tab.resize(width, height)
    wait(250ms)
    check_fit(tab)
  }
}

test "the panorama fits any window, as it travels, once it has stopped, and after it's dragged" {
  set_time_limit(6m)
  tab = begin()
  tab.set_reduced_motion(each(false, true))
  end_journey(tab)
  check_fit_in_each_window(tab)
  wait(10s)
  check_fit_in_each_window(tab)

  tab.point_at(css(".panorama"), 300.0, 100.0)
  tab.pointer_down()
  tab.point_at(css(".panorama"), 340.0, 100.0)
  tab.pointer_up()
  wait(1s)
  check_fit_in_each_window(tab)
}
