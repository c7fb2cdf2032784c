import test_tabs { BrowserTab, becomes_true, css, wait }
import ./playing { begin }

with test_tabs

// How far the gust's front is from the mushroom on the map, in the meadow's millimeters.
fn gap(tab: BrowserTab) -> F64 {
  (gust, stalk) = (tab.bounding_boxes(css(".gust"))[0], tab.bounding_box(css(".stalk")))
  (stalk.x - gust.x - gust.width) * 8_500.0 / tab.bounding_box(css(".lookout svg")).width
}

test "on a phone, a gust is on the map for four seconds before it reaches the mushroom" {
  tab = begin()
  tab.resize(360, 640)
  expect tab.count(css(".gust")) == 0
  expect becomes_true(2s, () => tab.texts(css(".forecast")) == ["Fresh gust in 4 s"])
  expect 1_850.0 < gap(tab) < 2_050.0
  gust = tab.bounding_box(css(".gust"))
  expect gust.x + gust.width > tab.bounding_box(css(".lookout svg")).x + 15.0
  wait(4s)
  expect tab.texts(css(".forecast")) == ["Fresh gust now"]
  expect -150.0 < gap(tab) < 50.0
}
