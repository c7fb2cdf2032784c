import test_tabs { BrowserTab, css }
import ./playing { come_back_to }
import ./rules/journey { played }
import ./rules/meadow { Meadow }

with test_tabs

fn seven_nights() -> BrowserTab {
  come_back_to(played(Meadow(8), [16, 76, 16, 52, 76, 28, 58]), is_on_ending: true)
}

test "at 360 by 640, the seven nights fit on one screen" {
  tab = seven_nights()
  tab.resize(360, 640)
  expect tab.count(css("tbody tr")) == 7 and tab.bounding_box(css(".logbook")).height < 640.0
}
