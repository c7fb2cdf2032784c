import test_tabs { BrowserTab, css, wait }
import ./playing { come_back_to }
import ./rules/journey { played }
import ./rules/meadow { Meadow }

// Each figure there is in an element of its own with its unit, which is one line tall.
fn check_figures(tab: BrowserTab, part: Str) {
  shown = tab.texts(css(part))[0].split(' ').list()
  units =
    List.filled_by(shown.size, i => i).filter(i => shown[i].replace(".", "") is "m" | "mm" | "s")
  expect not units.is_empty()
  for width in 360..=440 by 8 {
    tab.resize(width, 640)
    for i in units {
      expect tab.bounding_box(css("{part} *", text: "{shown[i - 1]} {shown[i]}")).height < 25.0
    }
  }
}

test "at any phone's width, the dawn report and the help keep each figure with its unit"
    with test_tabs {
  set_time_limit(120s)

  // The first is far from the night's best moment, and the second is very near it.
  tab = come_back_to(played(Meadow(8), [each(50, 16)]))
  wait(1s)
  check_figures(tab, ".dawn")
  tab.press("p")
  wait(1s)
  check_figures(tab, "dialog")
}
