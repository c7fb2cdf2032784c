// Links that bring a challenger, all in meadow 8.
import json
import test_tabs { BrowserTab, css, wait }
import ./playing { begin, come_back_to, end_journey, grow_to, keep, keep_best, logged, open_game, play_night, standings }
import ./rules/journey { Journey, played }
import ./rules/kept { KeptJourney, KeptRival }
import ./rules/meadow { Meadow }
import ./rules/samples { long_figures, long_link }

with test_tabs

const warning = "Begin replaces the kept journey."

fn introduction(tab: BrowserTab) -> List<Text> { tab.texts(css(".cover .rival, .cover .notice")) }

test "the README's link names its challenger" {
  tab = open_game("/?meadow=8&rival=16-40-100")
  expect introduction(tab) == ["Your rival: The challenger, 4.79 m"]
}

test "a challenger shows its drops only as it opens, and comes back by a reload or by its link" {
  set_time_limit(6m)
  tab = open_game(long_link)
  expect introduction(tab) == ["Your rival: The challenger, 23.21 m"]
  tab.click("Begin")
  grow_to(tab, 15)
  expect tab.count(css(".mark")) == 0
  grow_to(tab, 17)
  expect tab.texts(css(".mark")) == ["16"]
  play_night(tab, 50)
  for way_back in 0..3 {
    if way_back == 1 { tab.reload() }
    if way_back == 2 { tab.visit(long_link) }
    expect standings(tab) == ["1.42 m", "The challenger 4.03 m", "2.61 m behind"]
    expect tab.texts(css(".dawn dd")) == ["12", "28", "10", "0"]
  }

  end_journey(tab)
  expect tab.texts(css(".verdict, .best"))
    == ["You lost by 21.79 m", "Your best in meadow 8 is 1.42 m."]
  tab.click("Try this meadow again")
  expect standings(tab) == ["0.00 m", "The challenger 0.00 m"]
}

test "a challenger stays after a dead heat, and gives way to the best once it's beaten" {
  set_time_limit(8m)
  tab = begin("/?meadow=8&rival=22-100")
  play_night(tab, 16)
  expect standings(tab) == ["4.03 m", "The challenger 4.03 m", "Level"]
  end_journey(tab)
  expect tab.texts(css(".verdict")) == ["A dead heat"]
  tab.click("Try this meadow again")
  expect standings(tab) == ["0.00 m", "The challenger 0.00 m"]
  play_night(tab, 20)
  end_journey(tab)
  expect tab.texts(css(".verdict, .rival"))
    == ["You won by 0.05 m", "Your rival: The challenger, 4.03 m"]
  tab.click("Try this meadow again")
  for _ in 1..=2 {
    expect tab.texts(css("header p"))
      == ["Night 1 of 7", "0.00 m", "Your best 0.00 m", "Meadow 8, best 4.08 m"]
    expect tab.texts(css(".mark")) == ["20"]
    tab.reload()
  }
}

test "a challenger whose line has ended stays at its distance, with no mushroom or mark" {
  set_time_limit(6m)
  tab = begin("/?meadow=8&rival=16-100")
  play_night(tab, 16)
  expect standings(tab) == ["4.03 m", "The challenger 4.03 m", "Level"]
  tab.click("Next night")
  play_night(tab, 76)
  expect standings(tab) == ["8.37 m", "The challenger 4.03 m", "4.34 m ahead"]
  expect tab.texts(css(".mark")) == ["100"] and tab.count(css("svg .rival")) == 1
  tab.click("Next night")
  play_night(tab, 16)
  expect standings(tab) == ["10.28 m", "The challenger 4.03 m", "6.25 m ahead"]
  expect tab.count(css(".mark, svg .rival")) == 0

  // That journey is ahead, but it hasn't finished.
  tab.reload()
  tab.click("Start again")
  expect standings(tab) == ["0.00 m", "The challenger 0.00 m"]
}

test "a link's rival is ignored unless it's exactly one finished journey in a meadow that's named" {
  set_time_limit(4m)
  tab = open_game("/?meadow=8&rival=100")
  expect introduction(tab) == ["Your rival: The challenger, 0.00 m"]
  for rival in [
    "16-76",
    "16-100-20",
    "16-101",
    long_figures.join("-") + "-20",
    "abc",
    "",
    "16-100&rival=100",
  ] {
    tab.visit("/?meadow=8&rival={rival}")
    expect introduction(tab)
      == ["Your rival: The wild parasol, 13.16 m", "That challenge couldn't be read."]
  }

  for address in ["/?rival=16-100", "/?rival=100", "/?meadow=0&rival=100"] {
    tab.visit(address)
    expect introduction(tab)[0].starts_with("Your rival: The wild parasol, ")
    expect tab.texts(css(".meadow, .notice")) == ["Meadow 60", "That challenge couldn't be read."]
  }

  keep(tab, played(Meadow(8), [16]))
  tab.visit("/?meadow=8&rival=abc")
  expect standings(tab) == ["4.03 m", "The wild parasol 1.36 m", "2.67 m ahead"]
}

test "a new challenger warns that it replaces the kept journey, and loses nothing until Begin" {
  set_time_limit(120s)
  tab = come_back_to(played(Meadow(8), [16, 40]))
  tab.visit("/?meadow=8&rival=22-100")
  press_picture(tab)
  wait(2s)
  expect introduction(tab) == ["Your rival: The challenger, 4.03 m", warning]
  tab.visit("/?meadow=8")
  expect standings(tab) == ["4.79 m", "The wild parasol 2.12 m", "2.67 m ahead"]

  tab.visit("/?meadow=8&rival=22-100")
  tab.click("Begin")
  wait(2s)
  tab.click(css(".stage"))
  expect tab.is_visible("Drifting…")
  tab.visit("/?meadow=8")
  expect standings(tab) == ["0.00 m", "The challenger 0.00 m"]
}

test "a challenger isn't taken for another, or for a best that has the same stalks" {
  rival: KeptRival = each(:best([22, 100]), :challenger([16, 100]))
  tab = come_back_to(played(Meadow(8), [16]), rival: rival)
  tab.visit("/?meadow=8&rival=22-100")
  keep_best(tab, [16, 100])
  expect introduction(tab) == ["Your rival: The challenger, 4.03 m", warning]
}

test "the logbook has the nights that only the player played, and no challenger goes to another meadow" {
  set_time_limit(120s)
  tab = come_back_to(played(Meadow(8), [40, 40, 100]), is_on_ending: true, rival: :challenger([
    16, 100,
  ]))
  expect logged(tab, 9) == ["16", "100", ""] and logged(tab, 10) == ["4.03 m", "None rooted", ""]
  expect tab.texts(css(".verdict"))[0].starts_with("You lost")
  wait(1s)
  tab.click("Another meadow")
  for _ in 1..=2 {
    expect standings(tab) == ["0.00 m", "The wild parasol 0.00 m"]
    tab.reload()
  }
}

test "in a small window, the title screen has room for the rival, the warning and Begin" {
  set_time_limit(120s)
  tab = come_back_to(played(Meadow(8), [16]), has_touch: true)
  tab.visit(long_link)
  for (width, height) in [(360, 640), (667, 375), (800, 600)] {
    tab.resize(width, height)
    expect tab.is_visible(warning) and not tab.overflows_horizontally(css("html, .cover"))
    (title, button) = (tab.bounding_box(css("h1")), tab.bounding_box("Begin"))
    expect title.y >= 0.0 and button.y + button.height <= F64(height)
  }
}

fn press_picture(tab: BrowserTab) {
  tab.point_at(css(".stage"), 700.0, 500.0)
  tab.pointer_down()
  tab.pointer_up()
}

test "a title screen that was left open warns of a journey that another tab has kept since" {
  set_time_limit(6m)
  (link, rival) = each(
    ("&rival=16-100", "The challenger"),
    ("", "The wild parasol"),
    ("&rival=16-76", "The wild parasol"),
  )
  (first, second) = (open_game("/?meadow=8{link}"), open_game("/?meadow=8"))
  first.hide()
  second.click("Begin")
  play_night(second, 16)
  first.show()
  press_picture(first)
  expect first.texts(css(".notice")) == [warning]
  second.reload()
  expect standings(second) == ["4.03 m", "The wild parasol 1.36 m", "2.67 m ahead"]
  first.click("Begin")
  expect first.texts(css(".progress p, header .rival"))
    == ["Night 1 of 7", "0.00 m", "{rival} 0.00 m"]
}

// Each of these is something that another tab may leave, and whether it's a journey in meadow 8.
fn things_to_keep() -> List<(Text?, Bool)> {
  kept = [
    KeptJourney.of(Journey(Meadow(8)), false, :wild),
    KeptJourney.of(played(Meadow(8), [16]), false, :challenger([16, 100])),
    KeptJourney.of(played(Meadow(8), [16, 100]), true, :best([22, 100])),
    KeptJourney.of(played(Meadow(8), [16]), true, :wild),
  ].map(journey => some(json.encode(journey)))

  [
    (kept[0], true),
    (none, false),
    (kept[1], true),
    (kept[3], false),
    (kept[2], true),
    ("nonsense", false),
  ]
}

test "the title screen warns, and its picture is dead, just when Begin would replace a journey" {
  set_time_limit(6m)
  (link, usual_notices): (Text, List<Text>) =
    each(("", []), ("&rival=16-100", []), ("&rival=16-76", ["That challenge couldn't be read."]))
  is_heard = each(true, false)
  tab = open_game("/?meadow=8{link}")
  keep(tab, played(Meadow(80), [16]))
  for (text, is_journey) in things_to_keep() {
    tab.store(:local, "journey-8", text, is_heard: is_heard)
    wait(250ms)
    if is_heard {
      expect tab.texts(css(".notice")) == if is_journey { [warning] } else { usual_notices }
    }

    if is_journey {
      press_picture(tab)
      expect tab.texts(css(".notice")) == [warning] and tab.stored(:local, "journey-8") == text
    }
  }

  press_picture(tab)
  expect tab.is_visible("Sprouting…")
}
