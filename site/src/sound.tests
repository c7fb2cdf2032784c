import test_tabs { BrowserTab, css, wait }
import ./playing { begin, open_game, wait_for_dawn }

test "muting is remembered, and leaves Space to the game" with test_tabs {
  set_time_limit(120s)
  tab = begin()
  tab.click("Mute")
  wait(2s)
  tab.press("space")
  expect tab.is_visible("Drifting…")

  tab.visit("/?meadow=2")
  tab.click("Begin")
  expect tab.is_visible("Unmute")
  tab.press("m")
  expect tab.is_visible("Mute")

  // Someone who tabs to the button can still work it with Space.
  wait(2s)
  tab.press_in("Mute", "space")
  expect tab.is_visible("Unmute") and tab.is_visible("Open the parasol")
}

test "M mutes while the help that tells of it is open" with test_tabs {
  tab = begin()
  tab.press("p")
  tab.press("m")
  tab.press("escape")
  expect tab.is_visible("Unmute")
}

fn check_mute_key(tab: BrowserTab) {
  for is_muted in ["true", "false"] {
    tab.press("m")
    expect tab.stored(:local, "muted") == is_muted
  }
}

fn check_mute_key_everywhere(tab: BrowserTab) {
  for _ in 0..4 {
    check_mute_key(tab)
    tab.press("tab")
  }

  // In the help, Tab would leave the page for the browser's own bars.
  tab.press("p")
  check_mute_key(tab)
  tab.click(css("dialog h2"))
  check_mute_key(tab)
  tab.press("escape")
  wait(1s)
}

test "until the journey ends, M switches the sound wherever the focus is" with test_tabs {
  set_time_limit(120s)
  tab = open_game()
  check_mute_key_everywhere(tab)
  tab.click("Begin")
  check_mute_key_everywhere(tab)
  wait_for_dawn(tab)
  check_mute_key_everywhere(tab)
}
