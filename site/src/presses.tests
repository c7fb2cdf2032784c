// One click, tap or key does one thing at most, even if it's held or doubled, and a click that's
// called off does nothing. waits.tests has what each wait after a double press blocks.
import test_tabs { BoundingBox, BrowserTab, css, role, wait }
import ./measuring { top_layer }
import ./playing {
  begin, come_back_to, grow_to, keep, keep_best, open_game, spores_left, wait_for_dawn,
}
import ./rules/journey { played }
import ./rules/meadow { Meadow }
import ./rules/samples { long_stalks, rising_after }

with test_tabs

test "a touch on the picture opens the cap at once, even if it's then interrupted" {
  tab = begin()
  grow_to(tab, 10)
  tab.finger_down(css(".stage"), 300.0, 300.0)
  wait(1s)
  tab.cancel_touch()
  wait(1s)
  expect spores_left(tab) == 90
}

test "a right click doesn't open the cap" {
  tab = begin()
  grow_to(tab, 10)
  tab.right_click(css(".stage"))
  expect tab.is_visible("Open the parasol")
}

test "a press while the spores are drifting does nothing" {
  set_time_limit(120s)
  tab = begin()
  grow_to(tab, 5)
  tab.double_click("Open the parasol")
  expect tab.texts(css(".advice")) == ["95 in the cap · 0 in the air · 0 landed"]
  wait(2s)
  tab.click(css(".stage"))
  wait_for_dawn(tab)
  expect tab.is_visible("Night 1 of 7") and tab.is_visible("95 spores landed")
}

test "Space begins and opens the cap, but a held key does neither twice" {
  set_time_limit(120s)
  for key in ["space", "enter"] {
    tab = open_game(browser: key)
    tab.key_down(key)
    grow_to(tab, 3)
    tab.key_repeat(key)
    tab.key_up(key)
    grow_to(tab, 6)
    tab.press("space")
    wait(1s)
    expect spores_left(tab) == 94
    tab.close()
  }
}

test "Space that's held at the last dawn doesn't scroll the panorama away" {
  set_time_limit(120s)
  tab = begin()
  tab.resize(800, 400)
  wait_for_dawn(tab)
  tab.key_down("space")
  tab.key_repeat("space")
  wait(1s)
  expect tab.bounding_box(css("h1")).y > 0.0
}

fn hold(tab: BrowserTab, key: Str) {
  tab.key_down(key)
  (shown, page) = (tab.screen(), tab.bounding_box(css("main")))
  tab.key_repeat(key)
  expect tab.screen() == shown
  wait(500ms)
  expect tab.bounding_box(css("main")) == page
  tab.key_up(key)
}

fn hold_each_key(tab: BrowserTab, main_key: Str) {
  hold(tab, "m")
  hold(tab, "p")
  hold(tab, "m")
  tab.press("escape")
  hold(tab, main_key)
}

test "at every stage, a key that's held does nothing more than it did as it went down" {
  set_time_limit(4m)
  (tab, main_key) = (open_game(), each("space", "enter"))
  tab.resize(800, 400)
  hold_each_key(tab, main_key)
  grow_to(tab, 17)
  hold_each_key(tab, main_key)
  for _ in 1..=2 {
    wait_for_dawn(tab)
    hold_each_key(tab, main_key)
  }

  expect tab.is_visible(css("#panorama"))
}

test "a double click on Begin doesn't open the cap" {
  tab = open_game()
  tab.double_click("Begin")
  wait(3s)
  expect tab.is_visible("Open the parasol")
}

test "a double click on Back to the meadow doesn't open the cap" {
  set_time_limit(120s)
  tab = begin()
  tab.resize(1280, 800)
  grow_to(tab, 5)
  tab.press("p")
  tab.double_click("Back to the meadow")
  wait(1s)
  expect tab.count(css("dialog")) == 0 and tab.is_visible("Open the parasol")
}

// Two players press the same spots at the same moments, but one of them always presses twice.
data Twins { once: BrowserTab, twice: BrowserTab, has_touch: Bool }

fn Twins.press_at(self, x: F64, y: F64) {
  @press_in_tab(@once, x, y)
  @press_in_tab(@twice, x, y)

  // That's as slow as a double click usually may be.
  wait(500ms)
  @press_in_tab(@twice, x, y)
  wait(1s)
  expect @twice.screen() == @once.screen()
}

fn Twins.press_in_tab(self, tab: BrowserTab, x: F64, y: F64) {
  layer = top_layer(tab)
  box = tab.bounding_box(layer)
  if @has_touch {
    tab.finger_down(layer, x - box.x, y - box.y)
    tab.finger_up()
  } else {
    tab.point_at(layer, x - box.x, y - box.y)
    tab.pointer_down()
    tab.pointer_up()
  }
}

fn middle_of(tab: BrowserTab, target: Str) -> (F64, F64) {
  box = tab.bounding_box(target)
  (box.x + box.width / 2.0, box.y + box.height / 2.0)
}

fn Twins.press(self, target: Str) {
  (x, y) = middle_of(@once, target)
  @press_at(x, y)
}

// The help closes by its button, or by a press beside it, which may be over any of the controls.
fn Twins.close_help_each_way(self) {
  if @has_touch {
    for tab in [@once, @twice] { tab.tap("Pause and help") }
  } else {
    // A dialog knows a double click by the browser's count, which two separate presses don't raise.
    @once.click("Pause and help")
    @twice.double_click("Pause and help")
  }

  @press("Back to the meadow")
  for under in [".progress", ".tools > :first-child", ".tools > :last-child", ".main-button"] {
    (x, y) = middle_of(@once, css(under))
    for tab in [@once, @twice] { tab.press("p") }
    @press_at(x, y)
    expect @once.count(css("dialog")) == 0
  }
}

test "wherever a press changes the screen, a double click or tap does just what one does" {
  set_time_limit(8m)
  twins = Twins {
    once: open_game(browser: "once"),
    twice: open_game(browser: "twice"),
    has_touch: each(false, true),
  }

  for tab in [twins.once, twins.twice] { tab.resize(700, 900) }
  twins.press("Begin")
  twins.close_help_each_way()
  twins.press("Open the parasol")
  wait_for_dawn(twins.once)
  twins.close_help_each_way()
  twins.press("Next night")
  wait_for_dawn(twins.once)
  twins.press("See the journey")
  twins.press("Try this meadow again")
  expect twins.once.is_visible("Night 1 of 7")
}

fn call_off(tab: BrowserTab, button: Str, onto: Str) {
  tab.hover(button)
  tab.pointer_down()
  tab.point_at(onto, 20.0, 20.0)
  tab.pointer_up()
}

test "after a click on Start again or Mute is called off, the keys still belong to the game" {
  set_time_limit(4m)
  (tab, key) = (come_back_to(rising_after([16], 10)), each("space", "enter"))
  call_off(tab, "Start again", css(".stage"))
  tab.press(key)
  expect tab.texts(css(".progress p, .dock button"))
    == ["Night 2 of 7", "4.03 m", "Open the parasol"]
  wait(1s)
  call_off(tab, "Mute", css(".stage"))
  grow_to(tab, 76)
  tab.press(key)
  wait_for_dawn(tab)
  expect tab.is_visible("Mute") and tab.texts(css(".distance")) == ["8.37 m"]

  // Someone who tabs to the button still sees that it has the keys.
  tab.reload()
  tab.press("tab")
  expect tab.texts(css(":focus-visible")) == ["Start again"]
  tab.press(key)
  expect tab.texts(css(".progress p")) == ["Night 1 of 7", "0.00 m"]
}

test "after a click on Try this meadow again is called off, no key loses the panorama" {
  set_time_limit(120s)
  tab = come_back_to(played(Meadow(8), [16, 100]), is_on_ending: true)
  wait(1s)
  call_off(tab, "Try this meadow again", css("h1"))
  for key in ["space", "enter"] { tab.press(key) }
  expect tab.texts(css("h1")) == ["4.03 m in 2 nights"]
}

type Scene = title | held | night | help | failed_save | dawn | ending

fn open_scene(scene: Scene) -> BrowserTab {
  tab = match scene {
    :title => open_game("/?meadow=8")
    :dawn => come_back_to(played(Meadow(8), [16]))
    :ending => come_back_to(played(Meadow(8), [16, 100]), is_on_ending: true)
    else => come_back_to(rising_after([], 10), rival: :best([16, 100]))
  }

  tab.resize(1_000, 900)
  if scene == :failed_save { tab.set_storage_full(true) }
  if scene is :night | :failed_save { tab.click("Continue") }
  if scene == :help { tab.press("p") }
  wait(1s)
  tab
}

// Everything that can be clicked. Stet's notice covers the dock, and a click beside the help closes
// it.
fn controls(tab: BrowserTab) -> List<BoundingBox> {
  if tab.is_visible("Dismiss") { return [tab.bounding_box("Dismiss")] }
  if tab.count(css("dialog")) == 0 { return tab.bounding_boxes(css("button")) }
  tab.bounding_boxes(css("dialog button"))
    + [BoundingBox { x: 0.0, y: 0.0, width: 9.0, height: 9.0 }]
}

// What the page shows and keeps, and which element would take a key.
fn state(tab: BrowserTab) -> (List<Text>, List<Text>, List<Text?>) {
  (
    tab.texts(css("main")),
    tab.texts(css(":focus")) + [tab.name_of(css(":focus"))],
    ["journey-8", "muted"].map(key => tab.stored(:local, key)),
  )
}

test "on every screen, a click on any control changes nothing until it's finished" {
  set_time_limit(6m)
  tab = open_scene(each(:title, :held, :night, :help, :failed_save, :dawn, :ending))

  // The second time, the keyboard has moved the focus.
  for _ in 1..=2 {
    (before, layer) = (state(tab), top_layer(tab))
    corner = tab.bounding_box(layer)
    for box in controls(tab) {
      tab.point_at(layer, box.x + box.width / 2.0 - corner.x, box.y + box.height / 2.0 - corner.y)
      tab.pointer_down()
      expect state(tab) == before
      tab.point_at(layer, 40.0, 40.0)
      tab.pointer_up()
      expect state(tab) == before
    }

    if tab.count(css("button")) > 1 and layer == css("html") { tab.press("tab") }
  }
}

test "a finished click still gives the keys to a button that doesn't hand them on" {
  set_time_limit(120s)
  tab = open_scene(:ending)
  for button in ["Zoom in", "Copy a challenge", "Spores"] {
    tab.click(role(:button, button))
    expect tab.is_focused(role(:button, button)) and tab.count(css(":focus-visible")) == 0
  }
}

fn open_on_phone() -> BrowserTab {
  tab = open_game("/?meadow=8", has_touch: true)
  tab.resize(360, 640)
  keep_best(tab, long_stalks)
  tab
}

fn touch(tab: BrowserTab, x: F64, y: F64, held_for: Duration = 0s) {
  tab.finger_down(css("html"), x, y)
  wait(held_for)
  tab.finger_up()
}

test "a tap on the title screen's picture doesn't press the button that appears under it" {
  set_time_limit(120s)
  (tab, (x, y)) = (open_on_phone(), each((284.0, 30.0), (328.0, 30.0), (315.0, 600.0)))
  touch(tab, x, y)
  expect tab.texts(css(".dock button")) == ["Sprouting…", "Repeat"]
  expect tab.is_visible("Mute") and tab.count(css("dialog")) == 0
  wait(1s)
  touch(tab, 315.0, 600.0)
  expect tab.is_visible("Opening at 16")
}

// A press on the picture leads from the title screen to a night, or from the last dawn to the
// ending.
fn open_before(tab: BrowserTab, is_last_dawn: Bool) {
  tab.store(:local, "journey-8", none)
  if is_last_dawn { keep(tab, played(Meadow(8), [16, 100])) }
  tab.reload()
}

test "wherever a button is about to appear, a touch on the picture does just what Space does" {
  set_time_limit(6m)
  (tab, is_last_dawn, held_for) = (open_on_phone(), each(false, true), each(0s, 1s))
  tab.resize(1_000, 900)
  open_before(tab, is_last_dawn)
  picture = tab.bounding_box(css(".stage"))
  tab.press("space")
  wait(1s)
  expected = (tab.screen(), tab.name_of(css(":focus")))
  buttons = tab.bounding_boxes(css("button")).filter(box => box.y + box.height < picture.height)
  expect buttons.size >= 4
  for box in buttons {
    open_before(tab, is_last_dawn)
    touch(tab, box.x + box.width / 2.0, box.y + box.height / 2.0, held_for: held_for)
    wait(1s - held_for)
    expect (tab.screen(), tab.name_of(css(":focus"))) == expected and tab.downloads().is_empty()
  }
}
