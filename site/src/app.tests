import test_tabs { BrowserTab, css, wait }
import ./playing { begin, grow_to, open_game, spores_left }

with test_tabs

test "nothing grows until the player begins" {
  tab = open_game()
  wait(5s)
  tab.click("Begin")
  expect tab.texts(css(".water span")) == ["Stalk 0 drops", "Spores 100"]
}

test "the stalk takes water until the cap is opened, and none after" {
  set_time_limit(120s)
  tab = begin()
  grow_to(tab, 40)
  tab.click("Open the parasol")
  wait(2s)
  expect tab.texts(css(".gauge span"))
    == ["Stalk 40 drops", "Spores 60", "Cap 21 cm", "Grass 12 cm"]
  (bar, spent) = (tab.bounding_box(css(".water .bar")), tab.bounding_box(css(".water .bar div")))
  expect (spent.width / bar.width).is_near(0.4, 0.005)
}

test "the night waits while the tab is hidden" {
  tab = begin()
  grow_to(tab, 10)
  tab.hide()
  wait(1m)
  tab.show()
  wait(250ms)
  expect 86 <= spores_left(tab) <= 90
}
