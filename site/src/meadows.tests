import test_tabs { css, wait }
import ./playing { begin, finish_short_journey, open_game, play_night, wait_for_dawn }

with test_tabs

// A test's clock starts on March 1, 2027, which is the year's 60th day.
test "the address chooses the meadow, and a bad one gives today's" {
  set_time_limit(120s)
  tab = open_game("/?meadow=99999")
  expect tab.texts(css(".meadow")) == ["Meadow 99999"]
  for address in ["/", "/?meadow=0", "/?meadow=100000", "/?meadow=moss"] {
    tab.visit(address)
    expect tab.texts(css(".meadow")) == ["Meadow 60"]
  }
}

test "a journey can be shared, and its distance is kept for that meadow alone" {
  set_time_limit(4m)
  tab = begin()
  finish_short_journey(tab)
  wait(1s)
  expect tab.texts(css(".best")) == ["Your best in meadow 1 is 1.25 m."]
  tab.click("Copy a challenge")
  challenge = tab.copied() else ""
  expect challenge.contains("1.25 m in 2 nights") and challenge.ends_with("/?meadow=1")

  tab.click("Another meadow")
  other = tab.texts(css(".meadow"))
  expect other != ["Meadow 1"] and not other[0].contains("best")
  tab.reload()
  expect tab.texts(css(".meadow")) == other
  tab.visit("/?meadow=1")
  wait(1s)
  tab.click("Try this meadow again")
  expect tab.texts(css(".meadow")) == ["Meadow 1, best 1.25 m"]
}

test "a shorter journey doesn't replace a best that another tab set meanwhile" {
  set_time_limit(4m)
  tab = begin()
  tab.store(:local, "bests", `{"distances":[[1,9000]]}`, is_heard: false)
  finish_short_journey(tab)
  expect tab.texts(css(".best")) == ["Your best in meadow 1 is 9.00 m."]
}

test "a longer journey replaces the best, but only once it's finished" {
  set_time_limit(4m)
  tab = begin()
  tab.store(:local, "bests", `{"distances":[[1,1246],[2,500]]}`)

  // The first try gets nowhere, so this also shows that a second one is recorded.
  wait_for_dawn(tab)
  tab.click("See the journey")
  wait(1s)
  tab.click("Try this meadow again")
  play_night(tab, 17)
  tab.click("Next night")
  expect tab.stored(:local, "bests") == `{"distances":[[1,1246],[2,500]]}`

  wait_for_dawn(tab)
  expect tab.stored(:local, "bests") == `{"distances":[[1,1247],[2,500]]}`
}

test "two tabs that play at once each keep their meadow's best" {
  set_time_limit(5m)
  tabs = [open_game("/?meadow=2"), open_game("/?meadow=1")]
  for tab in tabs { tab.click("Begin") }
  for tab in tabs {
    wait(2s)
    tab.click("Open the parasol")
  }

  for tab in tabs { wait_for_dawn(tab) }
  for tab in tabs { tab.click("Next night") }
  for tab in tabs { wait_for_dawn(tab) }

  scores = tabs.map(tab => tab.texts(css(".distance"))[0])
  expect scores[0] != scores[1]
  for i, tab in tabs {
    tab.reload()
    expect tab.texts(css(".meadow")) == ["Meadow {2 - i}, best {scores[i]}"]
  }
}
