// What each wait after a double press blocks, and what it lets through.
import test_tabs { css, wait }
import ./playing { come_back_to, grow_to, spores_left, standings, wait_for_dawn }
import ./rules/journey { played }
import ./rules/meadow { Meadow }

with test_tabs

test "R does nothing in the wait after Continue, but works in the wait after a pause" {
  set_time_limit(120s)
  tab = come_back_to(played(Meadow(8), [16, 100]), is_on_ending: true)
  wait(1s)
  tab.click("Try this meadow again")
  grow_to(tab, 5)
  tab.reload()
  for key in ["space", "r"] { tab.press(key) }
  expect tab.texts(css(".repeat")) == ["Repeat"]

  wait(1s)
  for key in ["p", "escape", "r"] { tab.press(key) }
  expect tab.texts(css(".repeat")) == ["Opening at 16"]
  spores = spores_left(tab)
  wait(500ms)
  expect spores_left(tab) == spores
  wait_for_dawn(tab)
  expect standings(tab) == ["4.03 m", "Your best 4.03 m", "Level"]
}

test "the ending's choices wait for 600 ms each time that it appears, and nothing else on it does" {
  set_time_limit(120s)
  tab = come_back_to(played(Meadow(8), [16, 100]))
  for is_reload in [false, true] {
    if is_reload { tab.reload() } else { tab.press("space") }
    for pause in [599ms, 1ms] {
      expect tab.count(css(".choices[inert]")) == 1 and tab.count(css("[inert], .shield")) == 1
      wait(pause)
    }

    expect tab.count(css("[inert]")) == 0
  }
}
