// Repeat as the page offers it. These are all in meadow 8.
import test_tabs { BoundingBox, BrowserTab, css, wait }
import ./measuring { check_no_overlaps }
import ./playing {
  begin, grow_to, keep, keep_best, logged, open_game, play_night, spores_left, standings,
  wait_for_dawn,
}
import ./rules/journey { played }
import ./rules/kept { KeptRival }
import ./rules/meadow { Meadow }
import ./rules/night { Drops }
import ./rules/rival { Rival }
import ./rules/samples { long_figures, long_link, long_stalks }

with test_tabs

fn open_with_best(stalks: [Drops], has_touch: Bool = false) -> BrowserTab {
  tab = open_game("/?meadow=8", has_touch: has_touch)
  keep_best(tab, stalks)
  tab
}

fn race_best(has_touch: Bool = false) -> BrowserTab {
  tab = open_with_best(long_stalks, has_touch: has_touch)
  tab.click("Begin")
  tab
}

fn buttons(tab: BrowserTab) -> List<Text> { tab.texts(css(".dock button")) }

// The counts are for damp soil, dry ground, stones and water.
fn counts(tab: BrowserTab) -> List<Text> { tab.texts(css(".dawn dd")) }

fn wait_for_cap(tab: BrowserTab) {
  while tab.is_visible(css(".repeat")) { wait(250ms) }
}

test "seven repeated nights are a dead heat, at four frames a second or at sixty" {
  set_time_limit(10m)
  (tab, frame_rate) = (race_best(), each(4, 60))
  for i, mark in long_stalks {
    expect buttons(tab) == ["Sprouting…", "Repeat"]
    tab.click("Repeat")
    expect buttons(tab) == ["Sprouting…", "Opening at {mark}"]

    // Frames are costly to test, so they're quick only for the last drops.
    while spores_left(tab) > 100 - mark + 6 { wait(250ms) }
    tab.set_frame_rate(frame_rate)
    wait_for_cap(tab)
    expect buttons(tab) == ["Drifting…"] and spores_left(tab) == 100 - mark
    tab.set_frame_rate(4)
    wait_for_dawn(tab)
    expect tab.texts(css(".lead")) == ["Level"]
    if i == 0 {
      expect standings(tab)[0] == "4.03 m" and counts(tab) == ["24", "39", "20", "1"]
    }

    tab.click(css(".main-button"))
  }

  wait(1s)
  expect tab.texts(css(".verdict")) == ["A dead heat"]
  expect tab.has_text(css("hgroup"), "Of 378 spores, 43 found damp soil.")
  expect logged(tab, 2) == long_figures
  tab.click("Copy a challenge")
  expect (tab.copied() else "").ends_with(long_link)
}

test "six nights repeated by R and a better seventh set the next try's best" {
  set_time_limit(10m)
  tab = race_best()
  repeat_six_nights(tab)
  play_night(tab, 57)
  tab.click("See the journey")
  wait(1s)
  expect tab.texts(css(".verdict, .best"))
    == ["You won by 0.98 m", "Your best in meadow 8 is 24.19 m."]

  tab.click("Try this meadow again")
  repeat_six_nights(tab)
  tab.press("r")
  expect tab.texts(css(".mark, .repeat")) == ["57", "Opening at 57"]
}

fn repeat_six_nights(tab: BrowserTab) {
  for _ in 1..=6 {
    tab.press("r")
    wait_for_cap(tab)
    wait_for_dawn(tab)
    tab.press("space")
  }
}

test "Space still opens sooner after a click on Repeat, which doesn't last into the next night" {
  set_time_limit(4m)
  tab = race_best()
  tab.click("Repeat")
  wait_for_dawn(tab)
  tab.click("Next night")
  grow_to(tab, 10)
  tab.click("Repeat")
  expect buttons(tab) == ["Open the parasol", "Opening at 76"]
  grow_to(tab, 40)
  tab.press("space")
  expect buttons(tab) == ["Drifting…"] and spores_left(tab) == 60
  wait_for_dawn(tab)
  expect standings(tab) == ["4.79 m", "Your best 8.37 m", "3.58 m behind"]

  tab.click("Next night")
  wait_for_dawn(tab)
  expect tab.texts(css(".dawn h2")) == ["All stalk, and no spores"]
  tab.click("See the journey")
  expect tab.texts(css(".verdict")) == ["You lost by 18.42 m"]
}

test "a night is repeated from another place, through a double click and a pause" {
  set_time_limit(4m)
  tab = race_best()
  play_night(tab, 20)
  expect standings(tab) == ["4.08 m", "Your best 4.03 m", "0.05 m ahead"]
  tab.click("Next night")
  grow_to(tab, 30)
  tab.double_click("Repeat")
  grow_to(tab, 50)
  tab.press("p")
  wait(5s)
  tab.click("Back to the meadow")
  expect buttons(tab) == ["Open the parasol", "Opening at 76"] and spores_left(tab) == 50
  wait_for_dawn(tab)
  expect spores_left(tab) == 24 and tab.is_visible("A spore took root 0.72 m away")
  expect counts(tab) == ["1", "7", "3", "13"]
  expect standings(tab) == ["4.80 m", "Your best 8.37 m", "3.57 m behind"]
}

test "a mark of 0 is repeated while the mushroom sprouts, and one of 100 isn't offered" {
  set_time_limit(4m)
  tab = open_with_best([0, 100])
  tab.click("Begin")
  tab.click("Repeat")
  expect buttons(tab) == ["Sprouting…", "Opening at 0"]
  wait_for_dawn(tab)
  expect tab.is_visible("100 spores landed") and counts(tab) == ["98", "2", "0", "0"]
  expect standings(tab) == ["0.25 m", "Your best 0.25 m", "Level"]
  tab.click("Next night")
  tab.press("r")
  expect buttons(tab) == ["Sprouting…"]
}

test "R does nothing against the wild parasol or a challenger, even once their marks show" {
  set_time_limit(4m)
  (address, mark) = each(("/?meadow=8", 60), ("/?meadow=8&rival=16-100", 16))
  tab = begin(address)
  for drops in [10, mark] {
    grow_to(tab, drops)
    tab.press("r")
    expect buttons(tab) == ["Open the parasol"]
  }

  wait_for_dawn(tab)
  expect tab.texts(css(".dawn h2")) == ["All stalk, and no spores"]
}

test "Repeat still works on the mark's own drop, and is withdrawn at the next" {
  set_time_limit(4m)
  (drops, offered, spores) = each((16, 1, 84), (17, 0, 0))
  tab = race_best()
  grow_to(tab, drops)
  expect tab.count(css(".repeat")) == offered
  tab.press("r")
  wait_for_dawn(tab)
  expect spores_left(tab) == spores
}

test "R does nothing on the title screen, at dawn, or while the game is paused or has come back" {
  set_time_limit(4m)
  tab = open_with_best(long_stalks)
  tab.press("r")
  tab.click("Begin")
  grow_to(tab, 5)
  tab.press("p")
  tab.press("r")
  tab.click("Back to the meadow")
  expect buttons(tab) == ["Open the parasol", "Repeat"]

  grow_to(tab, 10)
  tab.reload()
  tab.press("r")
  expect tab.is_disabled("Repeat")
  tab.fire_event("Repeat", "click")
  expect buttons(tab) == ["Continue", "Start again", "Repeat"]
  tab.click("Continue")
  tab.press("r")
  grow_to(tab, 12)
  expect buttons(tab) == ["Open the parasol", "Repeat"] and tab.is_enabled("Repeat")

  play_night(tab, 16)
  tab.press("r")
  tab.click("Next night")
  expect buttons(tab) == ["Sprouting…", "Repeat"]
}

test "the keyboard can work the button, and Space then belongs to the game" {
  set_time_limit(120s)
  tab = race_best()
  grow_to(tab, 2)
  tab.press_in("Repeat", each("space", "enter"))
  expect buttons(tab) == ["Open the parasol", "Opening at 16"]
    and tab.is_focused("Open the parasol")
  tab.press("space")
  expect buttons(tab) == ["Drifting…"] and spores_left(tab) == 98
}

test "a reload doesn't take Repeat back, even before the next frame" {
  set_time_limit(4m)
  tab = race_best()
  grow_to(tab, 10)
  tab.press("r")
  tab.reload()
  wait(2s)
  expect buttons(tab) == ["Continue", "Start again", "Opening at 16"] and spores_left(tab) == 90
  tab.click("Continue")
  wait_for_cap(tab)
  tab.reload()
  expect buttons(tab) == ["Continue", "Start again"]
  tab.click("Continue")
  wait_for_dawn(tab)
  expect standings(tab) == ["4.03 m", "Your best 4.03 m", "Level"]
  tab.click("Next night")
  tab.reload()
  expect buttons(tab) == ["Continue", "Start again", "Repeat"]
}

test "Repeat belongs to its own tab's journey, and Start again leaves it behind" {
  set_time_limit(120s)
  (first, second) = (open_with_best(long_stalks), open_game("/?meadow=8"))
  for tab in [first, second] { tab.click("Begin") }
  first.press("r")
  wait(500ms)
  expect buttons(second) == ["Sprouting…", "Repeat"]
  second.close()
  wait(500ms)
  first.reload()
  expect first.is_visible("Opening at 16")
  first.click("Start again")
  expect buttons(first) == ["Sprouting…", "Repeat"]
}

test "a kept journey from before Repeat offers it, and one with an impossible Repeat is ignored" {
  set_time_limit(120s)
  tab = open_game("/?meadow=8")
  for (drops, rival, more, offered) in [
    (16, "best", "", "Repeat"),
    (16, "best", `,"is_repeating":true`, "Opening at 16"),
    (17, "best", `,"is_repeating":true`, "Begin"),
    (16, "challenger", `,"is_repeating":true`, "Begin"),
  ] {
    night = "\{\"stalk_water\":{drops},\"is_open\":false,\"clock\":{1_500 + 130 * drops}}"
    fields = "\"tonight\":{night},\"is_on_ending\":false,\"rival\":\{\"{rival}\":[16,100]}{more}"
    tab.store(:local, "journey-8", "\{\"past\":[],{fields}}")
    tab.reload()
    expect tab.texts(css(".repeat, .cover button")) == [offered]
  }
}

test "in any window, Repeat is clear of a double click on Begin or Try this meadow again" {
  set_time_limit(4m)
  tab = open_with_best(long_stalks, has_touch: each(false, true))
  begins = in_each_window(tab, "Begin")
  tab.click("Begin")
  repeats = in_each_window(tab, "Repeat")
  keep(tab, played(Meadow(8), [16, 100]), is_on_ending: true)
  tab.reload()

  // The ending scrolls, so its button may be at any height.
  for i, again in in_each_window(tab, "Try this meadow again") {
    expect again.x + again.width <= repeats[i].x and not begins[i].overlaps(repeats[i])
  }
}

// These include the narrowest of each of the dock's layouts.
const windows = [(360, 640), (641, 640), (667, 375), (896, 600), (1_280, 800)]

fn in_each_window(tab: BrowserTab, target: Str) -> List<BoundingBox> {
  windows.map(((width, height)) => {
    tab.resize(width, height)
    tab.bounding_box(target)
  })
}

// Checks the dock in each window, and gives the places of the things that mustn't move.
fn layouts(tab: BrowserTab) -> List<List<BoundingBox>> {
  windows.map(((width, height)) => {
    tab.resize(width, height)
    expect not tab.overflows_horizontally(css("html, .dock, .dock button, .gauge p"))
    boxes = tab.bounding_boxes(css(".stage, .lookout, .dock button, .gauge"))
    expect boxes.all(box => box.y + box.height <= F64(height))
    check_no_overlaps(boxes)

    mark = tab.bounding_box(css(".mark"))
    expect not tab.bounding_boxes(css(".dock button")).any(button => button.overlaps(mark))
    tab.bounding_boxes(css(".stage, .main-button, .gauge"))
  })
}

test "in any window, nothing in the dock overlaps, and nothing moves as Repeat comes and goes" {
  set_time_limit(4m)
  tab = race_best(has_touch: each(false, true))
  grow_to(tab, 10)
  tab.reload()
  expect buttons(tab) == ["Continue", "Start again", "Repeat"]
  _ = layouts(tab)
  tab.click("Continue")
  grow_to(tab, 12)
  offered = layouts(tab)
  tab.tap("Repeat")
  expect tab.is_visible("Opening at 16") and layouts(tab) == offered
  wait_for_dawn(tab)
  expect buttons(tab) == ["Next night"] and layouts(tab) == offered
  tab.reload()
  expect buttons(tab) == ["Next night", "Start again"]
  _ = layouts(tab)
}
