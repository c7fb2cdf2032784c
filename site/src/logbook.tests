import test_tabs { BrowserTab, css }
import ./playing { come_back_to, logged }
import ./rules/journey { played }
import ./rules/meadow { Meadow }
import ./rules/night { Drops }
import ./rules/samples { long_stalks }

with test_tabs

const windows = [
  (360, 640), (390, 800), (500, 700), (667, 375), (720, 900), (800, 600), (481, 700), (1_089, 600),
  (1_280, 800),
]

test "in any window, the logbook has every heading and figure on one screen, however it's sorted" {
  set_time_limit(6m)

  // The second has the widest figures: 100 spores, 100 drops and None rooted.
  stalks: List<Drops> = each(long_stalks, [0, 16, 100])
  tab = come_back_to(played(Meadow(8), stalks), is_on_ending: true, has_touch: each(false, true))
  cells = tab.texts(css("th, td"))
  expect tab.count(css("tbody tr")) == 7 and cells.size == 10 * (1 + 7)
  for (width, height) in windows {
    tab.resize(width, height)
    expect tab.texts(css("th, td")).sorted() == cells.sorted()
    expect tab.bounding_box(css(".logbook")).height < F64(height)
    for column in [2, 8, 10] {
      expect not tab.overflows_horizontally(css("html, .logbook > *, td"))
      tab.click(css("thead th:nth-child({column}) button"))
    }
  }
}

// The room between the table's right edge and the last heading, which its figures line up with.
fn right_margin(tab: BrowserTab) -> F64 {
  (whole, heading) = (tab.bounding_box(css("table")), tab.bounding_box(css("th:last-child span")))
  whole.x + whole.width - heading.x - heading.width
}

test "on a laptop, the last column has a margin" {
  tab = come_back_to(played(Meadow(8), long_stalks), is_on_ending: true)
  tab.resize(1_280, 800)
  expect right_margin(tab) >= 12.0
}

test "in any window, no heading or figure touches the table's sides or leaves its cell" {
  set_time_limit(120s)
  tab = come_back_to(played(Meadow(8), [0, 16, 100]), is_on_ending: true)
  for (width, height) in windows {
    tab.resize(width, height)
    whole = tab.bounding_box(css("table"))
    for box in tab.bounding_boxes(css("table span")) {
      expect whole.x + 2.0 < box.x and box.x + box.width < whole.x + whole.width - 5.0
    }

    expect not tab.overflows_horizontally(css("th, td"))
  }
}

test "the logbook has the nights that only the rival played" {
  tab = come_back_to(played(Meadow(8), [16, 100]), is_on_ending: true)
  expect tab.texts(css("tbody tr"))[1..4]
    == ["Night 2 100 0 0 0 0 0 None rooted 60 0.76 m", "Night 3 60 1.33 m", "Night 4 60 0.71 m"]
  expect logged(tab, 8) == ["4.03 m", "None rooted", "", "", "", "", ""]
  expect tab.texts(css(".verdict")) == ["You lost by 9.13 m"]
}
