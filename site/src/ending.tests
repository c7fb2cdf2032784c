import test_tabs { css, wait }
import ./playing { begin, finish_short_journey, play_night }

with test_tabs

test "seven nights end in a panorama" {
  set_time_limit(10m)
  tab = begin()
  for i, drops in [17, 79, 24, 68, 49, 58, 20] {
    play_night(tab, drops)
    tab.click(if i < 6 { "Next night" } else { "See the journey" })
  }

  // The stalks had 315 of the 700 drops.
  expect tab.texts(css("hgroup > *"))
    == ["14.69 m in 7 nights", "The line lives on. Of 385 spores, 70 found damp soil."]
}

test "the panorama travels until it's touched, and the meadow can then be tried again" {
  set_time_limit(4m)
  tab = begin()
  finish_short_journey(tab)
  expect tab.texts(css("hgroup > *"))
    == ["1.25 m in 2 nights", "The line ended here. Of 83 spores, 32 found damp soil."]

  start = tab.bounding_box(css("#panorama"))
  wait(2s)
  expect tab.bounding_box(css("#panorama")).x < start.x
  tab.point_at(css(".panorama"), 300.0, 100.0)
  tab.pointer_down()
  tab.point_at(css(".panorama"), 340.0, 100.0)
  tab.pointer_up()
  wait(1s)
  held = tab.bounding_box(css("#panorama"))
  wait(2s)
  expect tab.bounding_box(css("#panorama")) == held

  tab.press("space")
  tab.click("Try this meadow again")
  expect tab.texts(css(".progress p")) == ["Night 1 of 7", "0.00 m"]
}
