import test_tabs { css, wait }
import ./paint/lettering { FakeLettering, Lettering }
import ./playing {
  begin, bests_text, come_back_to, end_journey, logged, open_game, play_night, standings,
  wait_for_dawn,
}
import ./rules/journey { played }
import ./rules/meadow { Meadow }
import ./rules/night { Drops }
import ./rules/samples { long_figures, long_link, long_stalks }

with test_tabs

// A test's clock starts on March 1, 2027, which is the year's 60th day.
test "the address chooses the meadow, and a bad one gives today's" {
  set_time_limit(120s)
  tab = open_game("/?meadow=99999")
  expect tab.texts(css(".meadow")) == ["Meadow 99999"]
  for address in ["/", "/?meadow=0", "/?meadow=100000", "/?meadow=moss"] {
    tab.visit(address)
    expect tab.texts(css(".meadow")) == ["Meadow 60"]
  }
}

test "a journey can be shared, and its distance is kept for that meadow alone" {
  set_time_limit(4m)
  tab = begin()
  play_night(tab, 17)
  end_journey(tab)
  expect tab.texts(css(".best")) == ["Your best in meadow 1 is 1.25 m."]
  tab.click("Copy a challenge")
  challenge = tab.copied() else ""
  expect challenge.contains("1.25 m in 2 nights") and challenge.ends_with("/?meadow=1&rival=17-100")

  tab.click("Another meadow")
  other = tab.texts(css(".meadow"))
  expect other != ["Meadow 1"] and not other[0].contains("best")
  tab.reload()
  expect tab.texts(css(".meadow")) == other
  tab.visit("/?meadow=1")
  wait(1s)
  tab.click("Try this meadow again")
  expect tab.texts(css(".meadow")) == ["Meadow 1, best 1.25 m"]
}

test "a shorter journey doesn't replace a best that another tab set meanwhile" {
  set_time_limit(4m)
  tab = begin()
  tab.store(:local, "bests", bests_text(1, 9_000), is_heard: false)
  play_night(tab, 17)
  end_journey(tab, shown_for: 0s)
  expect tab.texts(css(".best")) == ["Your best in meadow 1 is 9.00 m."]
}

test "a longer journey replaces the best, but only once it's finished" {
  set_time_limit(4m)
  tab = begin()
  tab.store(:local, "bests", `{"distances":[[1,1246],[2,500]]}`)

  // The first try gets nowhere, so this also shows that a second one is recorded.
  end_journey(tab)
  tab.click("Try this meadow again")
  play_night(tab, 17)
  tab.click("Next night")
  expect tab.stored(:local, "bests") == `{"distances":[[1,1246],[2,500]]}`

  wait_for_dawn(tab)
  expect tab.stored(:local, "bests") == `{"distances":[[1,1247],[2,500]],"stalks":[[1,[17,100]]]}`
}

test "two tabs that play at once each keep their meadow's best" {
  set_time_limit(5m)
  tabs = [open_game("/?meadow=2"), open_game("/?meadow=1")]
  for tab in tabs { tab.click("Begin") }
  for tab in tabs {
    wait(2s)
    tab.click("Open the parasol")
  }

  for tab in tabs { wait_for_dawn(tab) }
  for tab in tabs { tab.click("Next night") }
  for tab in tabs { wait_for_dawn(tab) }

  scores = tabs.map(tab => tab.texts(css(".distance"))[0])
  expect scores[0] != scores[1]
  for i, tab in tabs {
    tab.reload()
    expect tab.texts(css(".meadow")) == ["Meadow {2 - i}, best {scores[i]}"]
  }
}

test "the best is raced, with its mark from dusk, and stays the rival when there's a new one"
    with Lettering = FakeLettering() {
  set_time_limit(8m)
  tab = come_back_to(played(Meadow(8), long_stalks), is_on_ending: true)
  wait(1s)
  tab.click("Copy a challenge")
  expect (tab.copied() else "").ends_with(long_link)
  tab.click("Try this meadow again")
  expect tab.is_visible("Sprouting…")
  expect tab.texts(css("header .rival, .mark")) == ["Your best 0.00 m", "16"]
  play_night(tab, 16)
  expect standings(tab) == ["4.03 m", "Your best 4.03 m", "Level"]
  tab.click("Next night")
  expect tab.texts(css(".mark")) == ["76"]
  play_night(tab, 40)
  expect standings(tab) == ["4.79 m", "Your best 8.37 m", "3.58 m behind"]

  // Another tab sets a longer best meanwhile.
  tab.store(:local, "bests", bests_text(8, 30_000))
  tab.click("Next night")
  wait_for_dawn(tab)
  tab.reload()
  expect standings(tab) == ["4.79 m", "Your best 10.28 m", "5.49 m behind"]
  _ = Lettering.collect()
  tab.click("See the journey")
  painted = Lettering.collect().map(writing => writing.text)
  expect painted.has("4.79 m") and painted.has("Your best, 23.21 m")
  expect tab.texts(css(".verdict, .rival"))
    == ["You lost by 18.42 m", "Your rival: Your best, 23.21 m"]
  expect logged(tab, 2) == ["16", "40", "100", "", "", "", ""]
  expect logged(tab, 9) == long_figures
  tab.resize(360, 640)
  expect tab.bounding_box(css(".logbook")).height < 640.0
  expect not tab.overflows_horizontally(css("html, .logbook > *"))
  wait(1s)
  tab.click("Copy a challenge")
  expect (tab.copied() else "").ends_with("/?meadow=8&rival=16-40-100")
}

test "a best from before there were rivals shows and has to be beaten, but isn't raced" {
  set_time_limit(4m)
  tab = open_game("/?meadow=8")
  tab.store(:local, "bests", `{"distances":[[8,23206]]}`)
  tab.reload()
  expect tab.texts(css(".rival, .meadow"))
    == ["Meadow 8, best 23.21 m", "Your rival: The wild parasol, 13.16 m"]
  tab.click("Begin")
  play_night(tab, 16)
  end_journey(tab)
  expect tab.texts(css(".verdict, .best"))
    == ["You lost by 9.13 m", "Your best in meadow 8 is 23.21 m."]
  tab.click("Try this meadow again")
  expect standings(tab) == ["0.00 m", "The wild parasol 0.00 m"]
}

// Opening at 16 goes 4,034 mm, and opening at 22 goes 4,026.
test "a dead heat replaces the best just when it's longer in millimeters" {
  set_time_limit(4m)
  (best, drops): (Drops, Drops) = each((22, 16), (16, 22))
  tab = come_back_to(played(Meadow(8), [best, 100]), is_on_ending: true)
  wait(1s)
  tab.click("Try this meadow again")
  expect tab.texts(css(".mark")) == ["{best}"]
  play_night(tab, drops)
  end_journey(tab)
  expect tab.texts(css(".verdict")) == ["A dead heat"]
  tab.click("Try this meadow again")
  expect tab.texts(css(".mark")) == ["16"]
}
