// The ending's words, figures and choices. panorama_view.tests has the panorama's tour and fit.
import test_tabs { BrowserTab, css, wait }
import ./measuring { across, ground_level, panorama_color }
import ./paint/lettering { FakeLettering, Lettering, Writing, check_counts, counts_in, tally }
import ./paint/panorama { panorama_camera }
import ./playing { begin, come_back_to, end_journey, logged, play_night }
import ./rules/journey { played }
import ./rules/meadow { Meadow }
import ./rules/night { Drops }
import ./rules/rival { Rival }

with test_tabs

// The places at which the panorama has a stalk.
fn stalks_among(tab: BrowserTab, places: [Int]) -> List<Int> {
  places.filter(place => panorama_color(tab, place, ground_level - 15.0).r > 130)
}

const seven_stalks: List<Drops> = [17, 79, 24, 68, 49, 58, 20]

fn check_panorama_text(writings: [Writing]) {
  journey = played(Meadow(1), seven_stalks)
  camera = panorama_camera(journey, Rival.wild(journey.meadow))
  check_counts(writings, camera, tally(journey.meadow, journey.nights()))
  expect counts_in(writings).sum() == 385

  expect writings.map(writing => writing.text).filter(text => text.contains("spores")) == [
    "83 spores, 1.25 m",
    "21 spores, 1.39 m",
    "76 spores, 3.32 m",
    "32 spores, 3.44 m",
    "51 spores, 0.69 m",
    "42 spores, 3.95 m",
    "80 spores, 0.65 m",
  ]

  flags = writings.filter(writing => writing.text == "14.69 m")
  expect flags.size == 1 and F64(flags[0].x).is_near(across(14_690), 4.0)
}

// Gives the name, width and height of the one file that Save the panorama writes.
fn save_picture(tab: BrowserTab) -> (Text, Int, Int) {
  tab.click("Save the panorama")

  // The browser encodes the picture in real time, which the test's clock doesn't wait for.
  for _ in 0..5_000 {
    if not tab.downloads().is_empty() { break }
    wait(250ms)
  }

  expect tab.downloads().size == 1
  picture = tab.downloads()[0]
  expect picture.body[1..4] == "PNG".bytes

  // A PNG's header gives its width and then its height.
  (picture.name, Int(picture.body.be32(16) else 0), Int(picture.body.be32(20) else 0))
}

test "seven nights end in a panorama" with Lettering = FakeLettering() {
  set_time_limit(10m)
  tab = begin()
  for i, drops in seven_stalks {
    play_night(tab, drops)
    _ = Lettering.collect()
    tab.click(if i < 6 { "Next night" } else { "See the journey" })
  }

  check_panorama_text(Lettering.collect())
  expect tab.texts(css(".best")) == ["Your best in meadow 1 is 14.69 m."]

  // The stalks had 315 of the 700 drops.
  expect tab.texts(css("hgroup > *")) == [
    "14.69 m in 7 nights",
    "You lost by 1.75 m",
    "Your rival: The wild parasol, 16.44 m",
    "The line lives on. Of 385 spores, 70 found damp soil.",
  ]
  expect tab.texts(css("tbody tr")) == [
    "Night 1 17 83 32 28 0 23 1.25 m 60 0.76 m",
    "Night 2 79 21 4 10 7 0 1.39 m 60 2.43 m",
    "Night 3 24 76 18 25 28 5 3.32 m 60 3.63 m",
    "Night 4 68 32 5 17 0 10 3.44 m 60 2.57 m",
    "Night 5 49 51 1 10 0 40 0.69 m 60 0.73 m",
    "Night 6 58 42 6 11 12 13 3.95 m 60 4.54 m",
    "Night 7 20 80 4 46 0 30 0.65 m 60 1.78 m",
  ]

  // Each mushroom stands at the running total of those distances, and there are none between.
  tab.press_in(css(".zoomable-frame"), "0")
  tab.resize(4_000, 600)
  wait(1s)
  expect stalks_among(tab, [0, 600, 1_247, 2_640, 4_000, 5_956, 9_395, 10_091, 14_036, 15_500])
    == [0, 1_247, 2_640, 5_956, 9_395, 10_091, 14_036]

  (name, width, height) = save_picture(tab)
  expect name == "parasol-meadow-1.png" and width > 15 * height
}

test "the longest journey that's known has its figures, and is saved whole" {
  set_time_limit(4m)
  tab = come_back_to(played(Meadow(375), [62, 89, 62, 89, 62, 63, 15]))
  tab.click("See the journey")
  wait(1s)
  expect tab.texts(css("hgroup > *")) == [
    "35.42 m in 7 nights",
    "You won by 24.09 m",
    "Your rival: The wild parasol, 11.33 m",
    "The line lives on. Of 258 spores, 35 found damp soil.",
  ]
  expect logged(tab, 8) == ["5.16 m", "5.34 m", "4.78 m", "6.12 m", "4.85 m", "5.86 m", "3.31 m"]
  expect save_picture(tab) == ("parasol-meadow-375.png", 15_980, 385)
}

test "a line that ends early says so, in the heading and in the logbook" {
  set_time_limit(4m)
  tab = begin()
  play_night(tab, 17)
  end_journey(tab, shown_for: 0s)
  expect tab.texts(css("hgroup > *")) == [
    "1.25 m in 2 nights",
    "You lost by 15.19 m",
    "Your rival: The wild parasol, 16.44 m",
    "The line ended here. Of 83 spores, 32 found damp soil.",
  ]
  expect tab.texts(css("tbody tr"))[1] == "Night 2 100 0 0 0 0 0 None rooted 60 2.43 m"
}

test "a journey with no press sets no best, so the next try races the wild parasol" {
  set_time_limit(120s)
  tab = begin("/?meadow=8")
  end_journey(tab)
  expect tab.texts(css("h1, .verdict, hgroup > :last-child, .best")) == [
    "0.00 m in 1 night",
    "You lost by 13.16 m",
    "The line ended where it began, without a single spore.",
  ]
  tab.click("Try this meadow again")
  expect tab.texts(css("header .rival, .dock button")) == ["The wild parasol 0.00 m", "Sprouting…"]
}

test "on a phone, the button works in a journey that's begun just after copying a challenge" {
  set_time_limit(4m)
  tab = begin()
  tab.resize(360, 740)
  end_journey(tab)
  tab.click("Copy a challenge")
  tab.click("Try this meadow again")
  wait(2s)
  tab.tap("Open the parasol")
  expect tab.is_visible("Drifting…")
}

test "on any screen, nothing from an ending covers the next journey's map, gauges or button" {
  set_time_limit(6m)
  tab = begin()
  for (width, height, way_on) in [
    (740, 360, "Try this meadow again"),
    (320, 568, "Another meadow"),
    (900, 600, "Another meadow"),
  ] {
    tab.resize(width, height)
    end_journey(tab)
    expect not tab.screen().contains("Copied.")
    tab.click("Save the panorama")
    tab.click("Copy a challenge")
    expect tab.screen().contains("Copied.")
    tab.click(way_on)

    // This fails at a point that something else covers.
    dock = tab.bounding_box(css(".dock"))
    for x in 10..dock.width.to_int_clamped() by 120 {
      for y in 10..dock.height.to_int_clamped() by 35 { tab.point_at(css(".dock"), F64(x), F64(y)) }
    }
  }
}
