import test_tabs { css, wait }
import ./playing { begin, grow_to, open_game, play_night, spores_left }

with test_tabs

test "nothing grows until the player begins" {
  tab = open_game()
  wait(5s)
  tab.click("Begin")
  expect tab.texts(css(".water span")) == ["Stalk 0 drops", "Spores 100"]
}

test "the stalk takes water until the cap is opened, and none after" {
  set_time_limit(120s)
  tab = begin()
  grow_to(tab, 40)
  tab.click("Open the parasol")
  wait(2s)
  expect tab.texts(css(".gauge span"))
    == ["Stalk 40 drops", "Spores 60", "Cap 21 cm", "Grass 12 cm"]
  (bar, spent) = (tab.bounding_box(css(".water .bar")), tab.bounding_box(css(".water .bar div")))
  expect (spent.width / bar.width).is_near(0.4, 0.005)
}

test "a double click on Begin doesn't open the cap" {
  tab = open_game()
  tab.double_click("Begin")
  wait(3s)
  expect tab.is_visible("Open the parasol")
}

test "a touch on the picture opens the cap at once, even if it's then interrupted" {
  tab = begin()
  grow_to(tab, 10)
  tab.finger_down(css(".stage"), 300.0, 300.0)
  wait(1s)
  tab.cancel_touch()
  wait(1s)
  expect spores_left(tab) == 90
}

test "a right click doesn't open the cap" {
  tab = begin()
  grow_to(tab, 10)
  tab.right_click(css(".stage"))
  expect tab.is_visible("Open the parasol")
}

test "the night waits while the tab is hidden" {
  tab = begin()
  grow_to(tab, 10)
  tab.hide()
  wait(1m)
  tab.show()
  wait(250ms)
  expect 86 <= spores_left(tab) <= 90
}

test "on a phone, nothing spills out and the report leaves the ground in view" {
  set_time_limit(120s)
  tab = begin()
  play_night(tab, 2)
  for (width, height) in [(320, 568), (375, 667), (667, 375), (740, 360)] {
    tab.resize(width, height)
    expect not tab.overflows_horizontally(css("html, .dawn, .gauge p"))
    (report, picture) = (tab.bounding_box(css(".dawn")), tab.bounding_box(css(".stage")))
    expect report.y + report.height < picture.height - 110.0
    expect not report.overlaps(tab.bounding_box(css(".progress")))
    expect not report.overlaps(tab.bounding_box(css(".tools")))
  }
}
