import test_tabs { css, wait }
import ./playing { begin, finish_short_journey, open_game }

with test_tabs

// A test's clock starts on March 1, 2027, which is the year's 60th day.
test "the address chooses the meadow, and a bad one gives today's" {
  set_time_limit(120s)
  tab = open_game("/?meadow=99999")
  expect tab.texts(css(".meadow")) == ["Meadow 99999"]
  for address in ["/", "/?meadow=0", "/?meadow=100000", "/?meadow=moss"] {
    tab.visit(address)
    expect tab.texts(css(".meadow")) == ["Meadow 60"]
  }
}

test "a journey can be shared, and its distance is kept for that meadow alone" {
  set_time_limit(4m)
  tab = begin()
  finish_short_journey(tab)
  wait(1s)
  expect tab.texts(css(".best")) == ["Your best in meadow 1 is 1.25 m."]
  tab.click("Copy a challenge")
  challenge = tab.copied() else ""
  expect challenge.contains("1.25 m in 2 nights") and challenge.ends_with("/?meadow=1")

  tab.click("Another meadow")
  other = tab.texts(css(".meadow"))
  expect other != ["Meadow 1"] and not other[0].contains("best")
  tab.reload()
  expect tab.texts(css(".meadow")) == other
  tab.visit("/?meadow=1")
  expect tab.texts(css(".meadow")) == ["Meadow 1, best 1.25 m"]
}

test "a shorter journey doesn't replace a best that another tab set meanwhile" {
  set_time_limit(4m)
  tab = begin()
  tab.store(:local, "bests", `{"distances":[[1,9000]]}`, is_heard: false)
  finish_short_journey(tab)
  expect tab.texts(css(".best")) == ["Your best in meadow 1 is 9.00 m."]
}
