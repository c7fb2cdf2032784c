import test_tabs { BrowserTab, css, wait }
import ./measuring { top_layer }
import ./playing { begin, grow_to, open_game, play_night, spores_left, wait_for_dawn }

with test_tabs

test "nothing grows until the player begins" {
  tab = open_game()
  wait(5s)
  tab.click("Begin")
  expect tab.texts(css(".water span")) == ["Stalk 0 drops", "Spores 100"]
}

test "the stalk takes water until the cap is opened, and none after" {
  set_time_limit(120s)
  tab = begin()
  grow_to(tab, 40)
  tab.click("Open the parasol")
  wait(2s)
  expect tab.texts(css(".gauge span"))
    == ["Stalk 40 drops", "Spores 60", "Cap 21 cm", "Grass 12 cm"]
  (bar, spent) = (tab.bounding_box(css(".water .bar")), tab.bounding_box(css(".water .bar div")))
  expect (spent.width / bar.width).is_near(0.4, 0.005)
}

test "a double click on Begin doesn't open the cap" {
  tab = open_game()
  tab.double_click("Begin")
  wait(3s)
  expect tab.is_visible("Open the parasol")
}

// Two players press the same spots at the same moments, but one of them always presses twice.
data Twins { once: BrowserTab, twice: BrowserTab, has_touch: Bool }

fn Twins.press_at(self, x: F64, y: F64) {
  @press_in_tab(@once, x, y)
  @press_in_tab(@twice, x, y)

  // That's as slow as a double click usually may be.
  wait(500ms)
  @press_in_tab(@twice, x, y)
  wait(1s)
  expect @twice.screen() == @once.screen()
}

fn Twins.press_in_tab(self, tab: BrowserTab, x: F64, y: F64) {
  layer = top_layer(tab)
  box = tab.bounding_box(layer)
  if @has_touch {
    tab.finger_down(layer, x - box.x, y - box.y)
    tab.finger_up()
  } else {
    tab.point_at(layer, x - box.x, y - box.y)
    tab.pointer_down()
    tab.pointer_up()
  }
}

fn middle_of(tab: BrowserTab, target: Str) -> (F64, F64) {
  box = tab.bounding_box(target)
  (box.x + box.width / 2.0, box.y + box.height / 2.0)
}

fn Twins.press(self, target: Str) {
  (x, y) = middle_of(@once, target)
  @press_at(x, y)
}

// The help closes by its button, or by a press beside it, which may be over any of the controls.
fn Twins.close_help_each_way(self) {
  if @has_touch {
    for tab in [@once, @twice] { tab.tap("Pause and help") }
  } else {
    // A dialog knows a double click by the browser's count, which two separate presses don't raise.
    @once.click("Pause and help")
    @twice.double_click("Pause and help")
  }

  @press("Back to the meadow")
  for under in [".progress", ".tools > :first-child", ".tools > :last-child", ".main-button"] {
    (x, y) = middle_of(@once, css(under))
    for tab in [@once, @twice] { tab.press("p") }
    @press_at(x, y)
    expect @once.count(css("dialog")) == 0
  }
}

test "wherever a press changes the screen, a double click or tap does just what one does" {
  set_time_limit(8m)
  twins = Twins {
    once: open_game(browser: "once"),
    twice: open_game(browser: "twice"),
    has_touch: each(false, true),
  }

  for tab in [twins.once, twins.twice] { tab.resize(700, 900) }
  twins.press("Begin")
  twins.close_help_each_way()
  twins.press("Open the parasol")
  wait_for_dawn(twins.once)
  twins.close_help_each_way()
  twins.press("Next night")
  wait_for_dawn(twins.once)
  twins.press("See the journey")
  twins.press("Try this meadow again")
  expect twins.once.is_visible("Night 1 of 7")
}

test "a touch on the picture opens the cap at once, even if it's then interrupted" {
  tab = begin()
  grow_to(tab, 10)
  tab.finger_down(css(".stage"), 300.0, 300.0)
  wait(1s)
  tab.cancel_touch()
  wait(1s)
  expect spores_left(tab) == 90
}

test "a right click doesn't open the cap" {
  tab = begin()
  grow_to(tab, 10)
  tab.right_click(css(".stage"))
  expect tab.is_visible("Open the parasol")
}

test "the night waits while the tab is hidden" {
  tab = begin()
  grow_to(tab, 10)
  tab.hide()
  wait(1m)
  tab.show()
  wait(250ms)
  expect 86 <= spores_left(tab) <= 90
}

test "on a phone, nothing spills out and the report leaves the ground in view" {
  set_time_limit(120s)
  tab = begin()
  play_night(tab, 2)
  for (width, height) in [(320, 568), (375, 667), (667, 375), (740, 360)] {
    tab.resize(width, height)
    expect not tab.overflows_horizontally(css("html, .dawn, .gauge p"))
    (report, picture) = (tab.bounding_box(css(".dawn")), tab.bounding_box(css(".stage")))
    expect report.y + report.height < picture.height - 110.0
    expect not report.overlaps(tab.bounding_box(css(".progress")))
    expect not report.overlaps(tab.bounding_box(css(".tools")))
  }
}
