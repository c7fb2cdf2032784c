// The title screen, and its warning that Begin would replace a kept journey.
import test_tabs { css }
import ./playing { come_back_to }
import ./rules/journey { played }
import ./rules/meadow { Meadow }

with test_tabs

const warning = "Begin replaces the kept journey."

test "Space begins in spite of the warning, and the challenger is then the kept journey's rival" {
  tab = come_back_to(played(Meadow(8), [16, 40]))
  tab.visit("/?meadow=8&rival=22-100")
  expect tab.texts(css(".notice")) == [warning]
  tab.press("space")
  night = css(".progress p, header .rival")
  expect tab.texts(night) == ["Night 1 of 7", "0.00 m", "The challenger 0.00 m"]
  expect tab.address() == "/?meadow=8"
  tab.reload()
  expect tab.texts(night) == ["Night 1 of 7", "0.00 m", "The challenger 0.00 m"]
  expect tab.texts(css(".dock button")) == ["Continue", "Start again"]
}
