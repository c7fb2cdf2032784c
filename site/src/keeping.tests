import test_tabs { BrowserTab, css, wait }
import ./paint/lettering { FakeLettering, Lettering }
import ./playing {
  begin, bests_text, come_back_to, grow_to, keep, keep_best, logged, open_game, play_night,
  spores_left, wait_for_dawn,
}
import ./rules/journey { played }
import ./rules/samples { long_stalks, rising_after }

with test_tabs

// The dawn after opening at 16 and then 40 drops in meadow 8.
fn check_second_dawn(tab: BrowserTab) {
  expect tab.texts(css(".progress p, .dawn h2, .dawn dd"))
    == ["Night 2 of 7", "4.79 m", "A spore took root 0.76 m away", "12", "32", "1", "15"]
  expect tab.is_visible("Next night")
}

test "a night stands still where it was left, goes on from there, and comes back at its dawn" {
  set_time_limit(4m)
  tab = begin("/?meadow=8")
  play_night(tab, 16)
  tab.click("Next night")
  grow_to(tab, 30)
  tab.reload()
  for _ in 1..=2 {
    expect tab.texts(css(".progress p, .water span, .main-button"))
      == ["Night 2 of 7", "4.03 m", "Stalk 30 drops", "Spores 70", "Continue"]
    wait(10s)
  }

  expect tab.is_visible("Start again")
  tab.double_click("Continue")
  expect tab.is_visible("Open the parasol") and not tab.is_visible("Start again")
  play_night(tab, 40)
  check_second_dawn(tab)
  expect not tab.is_visible("Start again")
  tab.reload()
  check_second_dawn(tab)
  expect tab.is_visible("Start again")
  tab.click("Next night")
  expect not tab.is_visible("Start again")
  expect tab.texts(css(".progress p")) == ["Night 3 of 7", "4.79 m"]
}

test "spores that were in the air land once each, and their cap can't be opened again" {
  set_time_limit(4m)
  tab = begin("/?meadow=8")
  grow_to(tab, 50)
  tab.click("Open the parasol")
  wait(3s)
  whereabouts = tab.texts(css(".advice"))
  expect not whereabouts[0].contains(" 0 in the air")
  tab.reload()
  expect tab.texts(css(".advice")) == whereabouts
  tab.click("Continue")
  wait(1s)
  tab.press("space")
  expect tab.is_visible("Drifting…")
  wait_for_dawn(tab)
  expect tab.texts(css(".distance, .landed, .dawn dd"))
    == ["1.42 m", "50 spores landed", "12", "28", "10", "0"]
}

// The words, the gauges, and where the map has each gust and spore.
fn shown(tab: BrowserTab) -> (List<Text>, List<F64>, Text?) {
  (
    tab.texts(css(".progress, .advice, .forecast, .gauge")),
    tab.bounding_boxes(css(".lookout path")).map(box => box.x),
    tab.attribute(css(".lookout .spores"), "d"),
  )
}

fn check_reload(tab: BrowserTab) {
  before = shown(tab)
  tab.reload()
  wait(500ms)
  expect shown(tab) == before
  expect tab.is_focused("Continue") and tab.is_enabled("Continue")
  tab.press("space")
}

test "from Begin onward, a reload just after a press or between two frames changes nothing" {
  set_time_limit(4m)
  tab = begin("/?meadow=8")
  check_reload(tab)
  grow_to(tab, 16)
  check_reload(tab)
  wait(600ms)
  tab.click("Open the parasol")
  expect spores_left(tab) == 84
  for _ in 0..3 {
    check_reload(tab)
    wait(3s)
  }

  wait_for_dawn(tab)
  tab.click("Next night")
  check_reload(tab)
  expect tab.texts(css(".progress p")) == ["Night 2 of 7", "4.03 m"]
}

test "closing the help doesn't set a night going that has come back" {
  tab = come_back_to(rising_after([], 30))
  tab.press("p")
  tab.press("escape")
  wait(2s)
  expect tab.is_visible("Continue") and spores_left(tab) == 70
}

test "each meadow has its own journey, and starting one again records no best" {
  set_time_limit(4m)
  tab = come_back_to(played(Meadow(8), [16, 40]))
  tab.visit("/?meadow=1")
  tab.click("Begin")
  play_night(tab, 17)
  tab.visit("/?meadow=8")
  check_second_dawn(tab)
  tab.double_click("Start again")
  for _ in 1..=2 {
    expect tab.texts(css(".progress p, .meadow")) == ["Night 1 of 7", "0.00 m", "Meadow 8"]
    tab.reload()
  }

  expect tab.stored(:local, "bests") is none
  tab.visit("/?meadow=1")
  expect tab.texts(css(".dawn h2")) == ["A spore took root 1.25 m away"]
}

test "the keyboard can start again, and Space then belongs to the game" {
  tab = come_back_to(rising_after([], 30))
  tab.press_in("Start again", each("space", "enter"))
  expect spores_left(tab) == 100 and tab.is_focused("Sprouting…")
  grow_to(tab, 2)
  tab.press("space")
  expect tab.is_visible("Drifting…")
}

test "a finished journey comes back at its last dawn, with no offer to start again" {
  tab = come_back_to(played(Meadow(8), [16, 100]))
  expect tab.texts(css(".dock button")) == ["See the journey"]
  tab.click("See the journey")
  tab.reload()
  expect tab.is_visible("4.03 m in 2 nights")
  wait(1s)
  tab.click("Try this meadow again")
  tab.reload()
  expect tab.texts(css(".progress p, .dock button"))
    == ["Night 1 of 7", "0.00 m", "Continue", "Start again", "Repeat"]
}

test "on any screen, Start again takes no room from the picture, the gauges or the button's words" {
  set_time_limit(120s)
  tab = come_back_to(played(Meadow(8), [16]), has_touch: each(false, true))
  for (width, height) in [(360, 640), (667, 375), (1_280, 800)] {
    tab.resize(width, height)
    keep(tab, played(Meadow(8), [16]))
    tab.reload()
    expect not tab.overflows_horizontally(css("html, .dock, .dock button"))
    expect not tab.bounding_box("Start again").overlaps(tab.bounding_box("Next night"))
    boxes = tab.bounding_boxes(css(".stage, .gauge"))
    tab.click("Next night")
    expect tab.bounding_boxes(css(".stage, .gauge")) == boxes
  }
}

// A test's random numbers are the same on every run, and Another meadow leads here from meadow 8.
const other_meadow = 2_539

fn move_on_to(other: Journey, is_on_ending: Bool = false) -> BrowserTab {
  tab = come_back_to(played(Meadow(8), [16, 100]), is_on_ending: true)
  keep(tab, other, is_on_ending: is_on_ending)
  wait(1s)
  tab.double_click("Another meadow")
  wait(1s)
  tab
}

test "Another meadow leaves this journey kept, and brings that one back as it was" {
  tab = move_on_to(rising_after([], 30, meadow: Meadow(other_meadow)))
  expect tab.texts(css(".meadow, .water b, .dock button"))
    == ["Meadow {other_meadow}", "30 drops", "70", "Continue", "Start again"]
  tab.visit("/?meadow=8")
  expect tab.is_visible("4.03 m in 2 nights")
}

test "going from one ending to another paints the other's panorama"
    with Lettering = FakeLettering() {
  tab = move_on_to(played(Meadow(other_meadow), [100]), is_on_ending: true)
  expect tab.is_visible("0.00 m in 1 night") and logged(tab, 2) == ["100", "", "", "", "", ""]
  expect tab.texts(css(".verdict")) == ["You lost by 8.66 m"]
  expect Lettering.collect().last()?.text == "When to Open the Parasol · Meadow {other_meadow}"
}

// A test's clock starts on the day of meadow 60.
test "a journey in the day's meadow survives a reload after midnight" {
  tab = open_game("/")
  tab.click("Begin")
  grow_to(tab, 3)
  tab.hide()
  wait(24h)
  tab.reload()
  tab.show()
  expect tab.texts(css(".meadow, .water b")) == ["Meadow 60", "3 drops", "97"]
  tab.visit("/")
  expect tab.is_visible("Meadow 61") and tab.is_visible("Begin")
}

test "two tabs on one meadow each play their own journey, and the last to save is kept" {
  set_time_limit(4m)
  (first, second) = (open_game("/?meadow=8"), open_game("/?meadow=8"))
  for tab in [first, second] { tab.click("Begin") }
  grow_to(first, 16)
  first.click("Open the parasol")
  play_night(second, 50)
  wait_for_dawn(first)
  expect first.texts(css(".distance")) == ["4.03 m"]
    and second.texts(css(".distance")) == ["1.42 m"]

  // The second is still at its dawn, where it has nothing more to save.
  first.click("Next night")
  first.press("p")
  wait(1s)
  second.reload()
  expect second.texts(css(".progress p")) == ["Night 2 of 7", "4.03 m"]
}

test "a kept journey that's damaged or impossible is ignored, and so is its distance" {
  set_time_limit(4m)
  tab = come_back_to(played(Meadow(8), long_stalks), is_on_ending: true)
  expect tab.is_visible("23.21 m in 7 nights")
  kept = tab.stored(:local, "journey-8") else panic("the journey was kept")
  for best in [23_206, 1_000] {
    bests = bests_text(8, best)
    tab.store(:local, "bests", bests)
    for damaged in [
      "nonsense",
      "null",
      kept[..kept.size / 2],
      kept.replace(`"past":[`, `"past":[{"stalk_water":16,"is_open":true,"clock":40000},`),
      kept.replace(`"stalk_water":58`, `"stalk_water":101`),
      kept.replace(`"wild"`, `{"best":[16,76]}`),
    ] {
      tab.store(:local, "journey-8", damaged)
      tab.reload()
      expect tab.is_visible("Begin") and tab.stored(:local, "bests") == bests
      expect tab.is_visible(
        if best == 1_000 { "Meadow 8, best 1.00 m" } else { "Meadow 8, best 23.21 m" }
      )
    }
  }

  tab.click("Begin")
  tab.reload()
  expect tab.is_visible("Continue")
}

test "if the browser can't save, the game says so once and plays on, and no old save comes back" {
  set_time_limit(4m)
  tab = begin("/?meadow=8")
  grow_to(tab, 5)
  tab.set_storage_full(true)
  wait(250ms)
  tab.click("Dismiss")
  play_night(tab, 16)
  expect tab.is_visible("A spore took root 4.03 m away") and not tab.is_visible("Dismiss")
  tab.reload()
  expect tab.is_visible("Begin")
}

test "a journey from before there were rivals races the wild parasol, until it's started again" {
  tab = open_game("/?meadow=8")
  keep_best(tab, [16, 100])
  tab.store(
    :local,
    "journey-8",
    `{"past":[],"tonight":{"stalk_water":16,"is_open":true,"clock":40000},"is_on_ending":false}`,
  )
  tab.reload()
  expect tab.texts(css("header .rival")) == ["The wild parasol 1.36 m"]
  tab.click("Start again")
  tab.reload()
  expect tab.texts(css("header .rival, .main-button")) == ["Your best 0.00 m", "Continue"]
}
