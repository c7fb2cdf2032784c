import test_tabs { css, wait }
import ./playing { begin, come_back_to, play_night, wait_for_dawn }
import ./rules/journey { played }
import ./rules/meadow { Meadow }

with test_tabs

// The counts were made by hand, from the 36 landing places and the first meadow's patches.
test "dawn counts every spore, and the next night starts from the farthest on damp soil" {
  set_time_limit(120s)
  tab = begin()
  play_night(tab, 64)
  expect tab.texts(css(".dawn h2, .landed"))
    == ["A spore took root 3.25 m away", "36 spores landed"]
  expect tab.texts(css(".dawn dt")) == ["Damp soil", "Dry ground", "Stones", "Water"]
  expect tab.texts(css(".dawn dd")) == ["13", "14", "0", "9"]
  dots = tab.attribute(css(".lookout .spores"), "d") else ""
  expect dots.bytes.count(byte => byte == 'M') == 36 and dots.contains("M 3249 ")

  tab.double_click("Next night")
  expect tab.texts(css(".progress p")) == ["Night 2 of 7", "3.25 m"]
  expect tab.texts(css(".water span")) == ["Stalk 0 drops", "Spores 100"]

  // The new mushroom is 150 mm into the damp patch that runs from 3099 to 3282.
  expect tab.count(css("rect.damp[x='-150'][width='183']")) == 1
}

test "a player who never presses is left with no spores" {
  set_time_limit(120s)
  tab = begin()
  wait_for_dawn(tab)
  expect tab.texts(css(".dawn h2, .landed")) == ["All stalk, and no spores", "0 spores landed"]
}

test "hindsight marks the chosen moment, and shows what a later one would have won" {
  set_time_limit(120s)
  tab = begin()
  play_night(tab, 16)
  wait(1s)
  expect tab.is_visible("A spore took root 1.27 m away")
  expect tab.count(css("figure rect")) == 100 and tab.attribute(css(".chosen"), "x") == "16"
  (chosen, later) = (tab.bounding_box(css(".chosen")), tab.bounding_box(css("figure [x='64']")))
  expect (chosen.height / later.height).is_near(1.27 / 3.25, 0.02)

  // The best moment is at 71 drops, which is 55 drops later.
  expect tab.texts(css("figcaption")) == ["Opening 7.2 s later would have reached 4.01 m."]
}

// A test can't see where a line of plain text breaks, so the figure has to be an element.
test "at 360 wide, the report keeps 4.08 m on one line" {
  tab = come_back_to(played(Meadow(8), [50]))
  tab.resize(360, 640)
  wait(1s)
  expect tab.texts(css("figcaption")) == ["Opening 3.9 s earlier would have reached 4.08 m."]
  expect tab.bounding_box(css("figcaption *", showing: "4.08 m")).height < 20.0
}

test "on a phone, nothing spills out and the report leaves the ground in view" {
  set_time_limit(120s)
  tab = begin()
  play_night(tab, 2)
  for (width, height) in [(320, 568), (375, 667), (667, 375), (740, 360)] {
    tab.resize(width, height)
    expect not tab.overflows_horizontally(css("html, .dawn, .gauge p"))
    (report, picture) = (tab.bounding_box(css(".dawn")), tab.bounding_box(css(".stage")))
    expect report.y + report.height < picture.height - 110.0
    expect not report.overlaps(tab.bounding_box(css(".progress")))
    expect not report.overlaps(tab.bounding_box(css(".tools")))
  }
}
