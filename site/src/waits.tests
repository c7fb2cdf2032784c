// What each wait after a double press blocks, and what it lets through.
import test_tabs { css, wait }
import ./playing {
  begin, come_back_to, grow_to, keep, keep_best, open_game, spores_left, standings, wait_for_dawn,
}
import ./rules/journey { played }
import ./rules/kept { KeptRival }
import ./rules/meadow { Meadow }
import ./rules/samples { long_stalks, rising_after }

with test_tabs

test "R does nothing in the wait after Continue, but works in the wait after a pause" {
  set_time_limit(120s)
  tab = come_back_to(played(Meadow(8), [16, 100]), is_on_ending: true)
  wait(1s)
  tab.click("Try this meadow again")
  grow_to(tab, 5)
  tab.reload()
  for key in ["space", "r"] { tab.press(key) }
  expect tab.texts(css(".repeat")) == ["Repeat"]

  wait(1s)
  for key in ["p", "escape", "r"] { tab.press(key) }
  expect tab.texts(css(".repeat")) == ["Opening at 16"]
  spores = spores_left(tab)
  wait(500ms)
  expect spores_left(tab) == spores
  wait_for_dawn(tab)
  expect standings(tab) == ["4.03 m", "Your best 4.03 m", "Level"]
}

test "the ending's choices wait for 600 ms each time that it appears, and nothing else on it does" {
  set_time_limit(120s)
  tab = come_back_to(played(Meadow(8), [16, 100]))
  for is_reload in [false, true] {
    if is_reload { tab.reload() } else { tab.press("space") }
    for pause in [599ms, 1ms] {
      expect tab.count(css(".choices[inert]")) == 1 and tab.count(css("[inert], .shield")) == 1
      wait(pause)
    }

    expect tab.count(css("[inert]")) == 0
  }
}

test "however Continue is pressed twice, the cap stays shut and no moment is lost" {
  set_time_limit(4m)
  (tab, way) = (come_back_to(rising_after([], 30)), each("button", "picture", "space", "enter"))
  for pause in [500ms, 100ms] {
    match way {
      "button" => tab.tap(css(".main-button"))
      "picture" => tab.click(css(".stage"))
      else => tab.press(way)
    }

    wait(pause)
    expect tab.is_visible("Open the parasol") and spores_left(tab) == 70
  }

  wait(1s)
  expect spores_left(tab) < 70
}

test "the night waits while the picture can't be pressed, so a pause costs no moment" {
  set_time_limit(120s)
  tab = begin()
  grow_to(tab, 5)
  tab.press("p")
  tab.press("escape")
  wait(600ms)
  tab.click(css(".stage"))
  expect spores_left(tab) == 95 and tab.is_visible("Drifting…")
}

test "a double click on Start again doesn't use a Repeat that takes its place" {
  set_time_limit(120s)
  tab = open_game("/?meadow=8")
  keep_best(tab, long_stalks)
  rival: KeptRival = each(:wild, :best(long_stalks))
  keep(tab, rising_after([], 10), rival: rival)
  tab.resize(360, 640)
  tab.reload()
  tab.hover("Start again")
  for _ in 1..=2 {
    tab.pointer_down()
    tab.pointer_up()
    wait(500ms)
  }

  expect tab.texts(css(".dock button")) == ["Sprouting…", "Repeat"]
}
