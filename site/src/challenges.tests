// Links that bring a challenger, all in meadow 8.
import test_tabs { BrowserTab, css, wait }
import ./playing {
  begin, come_back_to, end_journey, grow_to, introduction, keep, logged, open_game, play_night,
  standings,
}
import ./rules/journey { Journey, played }
import ./rules/meadow { Meadow }
import ./rules/samples { long_figures, long_link }

with test_tabs

test "the README's example runs as shown" {
  set_time_limit(120s)
  tab = open_game("/?meadow=8&rival=16-40-100")
  expect introduction(tab) == ["Your rival: The challenger, 4.79 m"]
  tab.click("Begin")
  play_night(tab, 16)
  expect tab.is_visible("Stalk 16 drops")
  expect standings(tab) == ["4.03 m", "The challenger 4.03 m", "Level"]
}

test "a challenger shows its drops only as it opens, and comes back by a reload or by its link" {
  set_time_limit(6m)
  tab = open_game(long_link)
  expect introduction(tab) == ["Your rival: The challenger, 23.21 m"]
  tab.click("Begin")
  grow_to(tab, 15)
  expect tab.count(css(".mark")) == 0
  grow_to(tab, 17)
  expect tab.texts(css(".mark")) == ["16"]
  play_night(tab, 50)
  for way_back in 0..3 {
    if way_back == 1 { tab.reload() }
    if way_back == 2 { tab.visit(long_link) }
    expect standings(tab) == ["1.42 m", "The challenger 4.03 m", "2.61 m behind"]
    expect tab.texts(css(".dawn dd")) == ["12", "28", "10", "0"]
  }

  end_journey(tab)
  expect tab.texts(css(".verdict, .best"))
    == ["You lost by 21.79 m", "Your best in meadow 8 is 1.42 m."]
  tab.click("Try this meadow again")
  expect standings(tab) == ["0.00 m", "The challenger 0.00 m"]
}

test "a challenger stays after a dead heat, and gives way to the best once it's beaten" {
  set_time_limit(8m)
  tab = begin("/?meadow=8&rival=22-100")
  play_night(tab, 16)
  expect standings(tab) == ["4.03 m", "The challenger 4.03 m", "Level"]
  end_journey(tab)
  expect tab.texts(css(".verdict")) == ["A dead heat"]
  tab.click("Try this meadow again")
  expect standings(tab) == ["0.00 m", "The challenger 0.00 m"]
  play_night(tab, 20)
  end_journey(tab)
  expect tab.texts(css(".verdict, .rival"))
    == ["You won by 0.05 m", "Your rival: The challenger, 4.03 m"]
  tab.click("Try this meadow again")
  for _ in 1..=2 {
    expect tab.texts(css("header p"))
      == ["Night 1 of 7", "0.00 m", "Your best 0.00 m", "Meadow 8, best 4.08 m"]
    expect tab.texts(css(".mark")) == ["20"]
    tab.reload()
  }
}

test "a challenger whose line has ended stays at its distance, with no mushroom or mark" {
  set_time_limit(6m)
  tab = begin("/?meadow=8&rival=16-100")
  play_night(tab, 16)
  expect standings(tab) == ["4.03 m", "The challenger 4.03 m", "Level"]
  tab.click("Next night")
  play_night(tab, 76)
  expect standings(tab) == ["8.37 m", "The challenger 4.03 m", "4.34 m ahead"]
  expect tab.texts(css(".mark")) == ["100"] and tab.count(css("svg .rival")) == 1
  tab.click("Next night")
  play_night(tab, 16)
  expect standings(tab) == ["10.28 m", "The challenger 4.03 m", "6.25 m ahead"]
  expect tab.count(css(".mark, svg .rival")) == 0

  // That journey is ahead, but it hasn't finished.
  tab.reload()
  tab.click("Start again")
  expect standings(tab) == ["0.00 m", "The challenger 0.00 m"]
}

test "a link's rival is ignored unless it's exactly one finished journey in a meadow that's named" {
  set_time_limit(4m)
  tab = open_game("/?meadow=8&rival=100")
  expect introduction(tab) == ["Your rival: The challenger, 0.00 m"]
  for rival in [
    "16-76",
    "16-100-20",
    "16-101",
    long_figures.join("-") + "-20",
    "abc",
    "",
    "16-100&rival=100",
  ] {
    tab.visit("/?meadow=8&rival={rival}")
    expect introduction(tab)
      == ["Your rival: The wild parasol, 13.16 m", "That challenge couldn't be read."]
  }

  for address in ["/?rival=16-100", "/?rival=100", "/?meadow=0&rival=100"] {
    tab.visit(address)
    expect introduction(tab)[0].starts_with("Your rival: The wild parasol, ")
    expect tab.texts(css(".meadow, .notice")) == ["Meadow 60", "That challenge couldn't be read."]
  }

  keep(tab, played(Meadow(8), [16]))
  tab.visit("/?meadow=8&rival=abc")
  expect standings(tab) == ["4.03 m", "The wild parasol 1.36 m", "2.67 m ahead"]
}

test "the logbook has the nights that only the player played, and no challenger goes to another meadow" {
  set_time_limit(120s)
  tab = come_back_to(played(Meadow(8), [40, 40, 100]), is_on_ending: true, rival: :challenger([
    16, 100,
  ]))
  expect logged(tab, 9) == ["16", "100", ""] and logged(tab, 10) == ["4.03 m", "None rooted", ""]
  expect tab.texts(css(".verdict"))[0].starts_with("You lost")
  wait(1s)
  tab.click("Another meadow")
  for _ in 1..=2 {
    expect standings(tab) == ["0.00 m", "The wild parasol 0.00 m"]
    tab.reload()
  }
}
