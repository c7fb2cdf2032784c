// The nights' distances, wherever they're shown.
import test_tabs { css, wait }
import ./paint/lettering { FakeLettering, Lettering }
import ./playing { open_game, play_night }

test "a night's distance is the total after it less the total before it"
    with test_tabs, Lettering = FakeLettering() {
  set_time_limit(4m)
  tab = open_game("/?meadow=8")
  tab.click("Begin")
  play_night(tab, 16)
  expect tab.texts(css(".distance")) == ["4.03 m"]
  tab.click("Next night")
  play_night(tab, 40)

  // The two mushrooms are at 4,034 mm and 4,788 mm.
  expect tab.texts(css(".distance, .dawn h2")) == ["4.79 m", "A spore took root 0.76 m away"]
  expect tab.texts(css(".dawn dd")) == ["12", "32", "1", "15"]
  wait(250ms)
  expect Lettering.collect().last()?.text == "0.76 m"
}
