import test_tabs { wait }
import ./playing { begin }

test "muting is remembered, and leaves Space to the game" with test_tabs {
  set_time_limit(120s)
  tab = begin()
  tab.click("Mute")
  wait(2s)
  tab.press("space")
  expect tab.is_visible("Drifting…")

  tab.reload()
  tab.click("Begin")
  expect tab.is_visible("Unmute")
  tab.press("m")
  expect tab.is_visible("Mute")

  // Someone who tabs to the button can still work it with Space.
  wait(2s)
  tab.press_in("Mute", "space")
  expect tab.is_visible("Unmute") and tab.is_visible("Open the parasol")
}

test "M mutes while the help that tells of it is open" with test_tabs {
  tab = begin()
  tab.press("p")
  tab.press("m")
  tab.press("escape")
  expect tab.is_visible("Unmute")
}
