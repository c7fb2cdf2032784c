// The title screen, and its warning that Begin would replace a kept journey.
import json
import test_tabs { BrowserTab, css, wait }
import ./playing { come_back_to, introduction, keep, keep_best, open_game, play_night, standings }
import ./rules/journey { Journey, played }
import ./rules/kept { KeptJourney, KeptRival }
import ./rules/meadow { Meadow }
import ./rules/samples { long_link }

with test_tabs

const warning = "Begin replaces the kept journey."

fn click_picture(tab: BrowserTab) {
  tab.point_at(css(".stage"), 700.0, 500.0)
  tab.pointer_down()
  tab.pointer_up()
}

test "Space begins in spite of the warning, and the challenger is then the kept journey's rival" {
  tab = come_back_to(played(Meadow(8), [16, 40]))
  tab.visit("/?meadow=8&rival=22-100")
  expect tab.texts(css(".notice")) == [warning]
  tab.press("space")
  night = css(".progress p, header .rival")
  expect tab.texts(night) == ["Night 1 of 7", "0.00 m", "The challenger 0.00 m"]
  expect tab.address() == "/?meadow=8"
  tab.reload()
  expect tab.texts(night) == ["Night 1 of 7", "0.00 m", "The challenger 0.00 m"]
  expect tab.texts(css(".dock button")) == ["Continue", "Start again"]
}

test "a new challenger warns that it replaces the kept journey, and loses nothing until Begin" {
  set_time_limit(120s)
  tab = come_back_to(played(Meadow(8), [16, 40]))
  tab.visit("/?meadow=8&rival=22-100")
  click_picture(tab)
  wait(2s)
  expect introduction(tab) == ["Your rival: The challenger, 4.03 m", warning]
  tab.visit("/?meadow=8")
  expect standings(tab) == ["4.79 m", "The wild parasol 2.12 m", "2.67 m ahead"]

  tab.visit("/?meadow=8&rival=22-100")
  tab.click("Begin")
  wait(2s)
  tab.click(css(".stage"))
  expect tab.is_visible("Drifting…")
  tab.visit("/?meadow=8")
  expect standings(tab) == ["0.00 m", "The challenger 0.00 m"]
}

test "a challenger isn't taken for another, or for a best that has the same stalks" {
  rival: KeptRival = each(:best([22, 100]), :challenger([16, 100]))
  tab = come_back_to(played(Meadow(8), [16]), rival: rival)
  tab.visit("/?meadow=8&rival=22-100")
  keep_best(tab, [16, 100])
  expect introduction(tab) == ["Your rival: The challenger, 4.03 m", warning]
}

test "in a small window, the title screen has room for the rival, the warning and Begin" {
  set_time_limit(120s)
  tab = come_back_to(played(Meadow(8), [16]), has_touch: true)
  tab.visit(long_link)
  for (width, height) in [(360, 640), (667, 375), (800, 600)] {
    tab.resize(width, height)
    expect tab.is_visible(warning) and not tab.overflows_horizontally(css("html, .cover"))
    (title, button) = (tab.bounding_box(css("h1")), tab.bounding_box("Begin"))
    expect title.y >= 0.0 and button.y + button.height <= F64(height)
  }
}

test "a title screen that was left open warns of a journey that another tab has kept since" {
  set_time_limit(6m)
  (link, rival) = each(
    ("&rival=16-100", "The challenger"),
    ("", "The wild parasol"),
    ("&rival=16-76", "The wild parasol"),
  )
  (first, second) = (open_game("/?meadow=8{link}"), open_game("/?meadow=8"))
  first.hide()
  second.click("Begin")
  play_night(second, 16)
  first.show()
  click_picture(first)
  expect first.texts(css(".notice")) == [warning]
  second.reload()
  expect standings(second) == ["4.03 m", "The wild parasol 1.36 m", "2.67 m ahead"]
  first.click("Begin")
  expect first.texts(css(".progress p, header .rival"))
    == ["Night 1 of 7", "0.00 m", "{rival} 0.00 m"]
}

// Each of these is something that another tab may leave, and whether it's a journey in meadow 8.
fn things_to_keep() -> List<(Text?, Bool)> {
  kept = [
    KeptJourney.of(Journey(Meadow(8)), false, :wild),
    KeptJourney.of(played(Meadow(8), [16]), false, :challenger([16, 100])),
    KeptJourney.of(played(Meadow(8), [16, 100]), true, :best([22, 100])),
    KeptJourney.of(played(Meadow(8), [16]), true, :wild),
  ].map(journey => some(json.encode(journey)))

  [
    (kept[0], true),
    (none, false),
    (kept[1], true),
    (kept[3], false),
    (kept[2], true),
    ("nonsense", false),
  ]
}

test "the title screen warns, and its picture is dead, just when Begin would replace a journey" {
  set_time_limit(6m)
  (link, usual_notices): (Text, List<Text>) =
    each(("", []), ("&rival=16-100", []), ("&rival=16-76", ["That challenge couldn't be read."]))
  is_heard = each(true, false)
  tab = open_game("/?meadow=8{link}")
  keep(tab, played(Meadow(80), [16]))
  for (text, is_journey) in things_to_keep() {
    tab.store(:local, "journey-8", text, is_heard: is_heard)
    wait(250ms)
    if is_heard {
      expect tab.texts(css(".notice")) == if is_journey { [warning] } else { usual_notices }
    }

    if is_journey {
      click_picture(tab)
      expect tab.texts(css(".notice")) == [warning] and tab.stored(:local, "journey-8") == text
    }
  }

  click_picture(tab)
  expect tab.is_visible("Sprouting…")
}

test "the title screen follows another tab's best, unless its stalks don't go that far" {
  tab = open_game("/?meadow=8")
  for (distance, stalks, rival) in [
    (4_034, "16,100", "Your best, 4.03 m"),
    (9_000, "16,100", "The wild parasol, 13.16 m"),
    (4_026, "22,100", "Your best, 4.03 m"),
    (4_034, "16,101", "The wild parasol, 13.16 m"),
  ] {
    tab.store(:local, "bests", "\{\"distances\":[[8,{distance}]],\"stalks\":[[8,[{stalks}]]]}")
    expect tab.texts(css(".rival")) == ["Your rival: {rival}"]
  }
}
