// One click, tap or key does one thing at most, and a click that's called off does nothing.
import test_tabs { BrowserTab, css, wait }
import ./playing { come_back_to, grow_to, rising_after, wait_for_dawn }
import ./rules/journey { played }
import ./rules/meadow { Meadow }

with test_tabs

fn call_off(tab: BrowserTab, button: Str, onto: Str) {
  tab.hover(button)
  tab.pointer_down()
  tab.point_at(onto, 20.0, 20.0)
  tab.pointer_up()
}

test "after a click on Start again or Mute is called off, the keys still belong to the game" {
  set_time_limit(4m)
  (tab, key) = (come_back_to(rising_after([16], 10)), each("space", "enter"))
  call_off(tab, "Start again", css(".stage"))
  tab.press(key)
  expect tab.texts(css(".progress p, .dock button"))
    == ["Night 2 of 7", "4.03 m", "Open the parasol"]
  wait(1s)
  call_off(tab, "Mute", css(".stage"))
  grow_to(tab, 76)
  tab.press(key)
  wait_for_dawn(tab)
  expect tab.is_visible("Mute") and tab.texts(css(".distance")) == ["8.37 m"]

  // Someone who tabs to the button still sees that it has the keys.
  tab.reload()
  tab.press("tab")
  expect tab.texts(css(":focus-visible")) == ["Start again"]
  tab.press(key)
  expect tab.texts(css(".progress p")) == ["Night 1 of 7", "0.00 m"]
}

test "after a click on Try this meadow again is called off, no key loses the panorama" {
  set_time_limit(120s)
  tab = come_back_to(played(Meadow(8), [16, 100]), is_on_ending: true)
  wait(1s)
  call_off(tab, "Try this meadow again", css("h1"))
  for key in ["space", "enter"] { tab.press(key) }
  expect tab.texts(css("h1")) == ["4.03 m in 2 nights"]
}
