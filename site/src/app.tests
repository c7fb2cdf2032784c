import test_tabs { css, wait }
import ./playing { begin, grow_to, open_game, spores_left }

with test_tabs

test "nothing grows until the player begins" {
  tab = open_game()
  wait(5s)
  expect tab.texts(css(".water span")) == ["Stalk 0 drops", "Spores 100"]
}

test "the stalk takes water until the cap is opened, and none after" {
  tab = begin()
  grow_to(tab, 40)
  tab.click("Open the parasol")
  wait(2s)
  expect tab.texts(css(".gauge span"))
    == ["Stalk 40 drops", "Spores 60", "Cap 21 cm", "Grass 12 cm"]
  (bar, spent) = (tab.bounding_box(css(".water .bar")), tab.bounding_box(css(".water .bar div")))
  expect (spent.width / bar.width).is_near(0.4, 0.005)
}

test "a double click on Begin doesn't open the cap" {
  tab = open_game()
  tab.double_click("Begin")
  wait(3s)
  expect tab.is_visible("Open the parasol")
}

test "a touch on the picture opens the cap at once, even if it's then interrupted" {
  tab = begin()
  grow_to(tab, 10)
  tab.finger_down(css(".stage"), 300.0, 300.0)
  wait(1s)
  tab.cancel_touch()
  wait(1s)
  expect spores_left(tab) == 90
}

test "a right click doesn't open the cap" {
  tab = begin()
  grow_to(tab, 10)
  tab.right_click(css(".stage"))
  expect tab.is_visible("Open the parasol")
}

test "the night waits while the tab is hidden" {
  tab = begin()
  grow_to(tab, 10)
  tab.hide()
  wait(1m)
  tab.show()
  wait(250ms)
  expect 86 <= spores_left(tab) <= 90
}
