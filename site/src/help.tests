import test_tabs { BrowserTab, css, wait }
import ./playing { begin, grow_to, open_game, spores_left, wait_for_dawn }

with test_tabs

test "Space begins and opens the cap, but a held key does neither twice" {
  set_time_limit(120s)
  for key in ["space", "enter"] {
    tab = open_game(browser: key)
    tab.key_down(key)
    grow_to(tab, 3)
    tab.key_repeat(key)
    tab.key_up(key)
    grow_to(tab, 6)
    tab.press("space")
    wait(1s)
    expect spores_left(tab) == 94
    tab.close()
  }
}

test "Space that's held at the last dawn doesn't scroll the panorama away" {
  set_time_limit(120s)
  tab = begin()
  tab.resize(800, 400)
  wait_for_dawn(tab)
  tab.key_down("space")
  tab.key_repeat("space")
  wait(1s)
  expect tab.bounding_box(css("h1")).y > 0.0
}

fn hold(tab: BrowserTab, key: Str) {
  tab.key_down(key)
  (shown, page) = (tab.screen(), tab.bounding_box(css("main")))
  tab.key_repeat(key)
  expect tab.screen() == shown
  wait(500ms)
  expect tab.bounding_box(css("main")) == page
  tab.key_up(key)
}

fn hold_each_key(tab: BrowserTab, main_key: Str) {
  hold(tab, "m")
  hold(tab, "p")
  hold(tab, "m")
  tab.press("escape")
  hold(tab, main_key)
}

test "at every stage, a key that's held does nothing more than it did as it went down" {
  set_time_limit(4m)
  (tab, main_key) = (open_game(), each("space", "enter"))
  tab.resize(800, 400)
  hold_each_key(tab, main_key)
  grow_to(tab, 17)
  hold_each_key(tab, main_key)
  for _ in 1..=2 {
    wait_for_dawn(tab)
    hold_each_key(tab, main_key)
  }

  expect tab.is_visible(css("#panorama"))
}

test "the help pauses the night, and Space opens the cap again afterward" {
  set_time_limit(120s)
  tab = begin()
  grow_to(tab, 5)
  tab.click("Pause and help")
  wait(3s)
  expect tab.is_visible(css("dialog"))
  tab.press("space")
  expect spores_left(tab) == 95 and tab.is_visible("Open the parasol")

  grow_to(tab, 8)
  tab.press("p")
  wait(3s)
  tab.press("escape")
  tab.press("space")
  expect spores_left(tab) == 92 and tab.is_visible("Drifting…")
}

test "the night waits while the picture can't be pressed, so a pause costs no moment" {
  set_time_limit(120s)
  tab = begin()
  grow_to(tab, 5)
  tab.press("p")
  tab.press("escape")
  wait(600ms)
  tab.click(css(".stage"))
  expect spores_left(tab) == 95 and tab.is_visible("Drifting…")
}

test "a double click on Back to the meadow doesn't open the cap" {
  set_time_limit(120s)
  tab = begin()
  tab.resize(1280, 800)
  grow_to(tab, 5)
  tab.press("p")
  tab.double_click("Back to the meadow")
  wait(1s)
  expect tab.count(css("dialog")) == 0 and tab.is_visible("Open the parasol")
}

test "on a phone, the help opens at its heading" {
  tab = begin()
  tab.resize(667, 375)
  tab.press("p")
  wait(1s)
  expect tab.bounding_box(css("dialog h2")).y > tab.bounding_box(css("dialog")).y
}

fn is_in_view(tab: BrowserTab, target: Str) -> Bool {
  (box, dialog) = (tab.bounding_box(target), tab.bounding_box(css("dialog")))
  dialog.y <= box.y and box.y + box.height <= dialog.y + dialog.height
}

test "in any window, the help shows its start and the way back, and can be read to its end" {
  set_time_limit(120s)
  tab = begin()
  for (width, height) in [(320, 568), (360, 640), (667, 375), (740, 300), (800, 600), (900, 900)] {
    tab.resize(width, height)
    tab.press("p")
    wait(500ms)
    expect is_in_view(tab, css("dialog h2")) and is_in_view(tab, "Back to the meadow")
    expect tab.is_focused("Back to the meadow")

    tab.scroll_by(css("dialog"), 0.0, 2_000.0)
    (keys, button) = (tab.bounding_box(css("dialog dl")), tab.bounding_box("Back to the meadow"))
    expect keys.y + keys.height <= button.y and is_in_view(tab, "Back to the meadow")
    tab.press("escape")
  }
}

test "the help explains the race" {
  tab = begin()
  tab.press("p")
  expect tab.has_text(css("dialog"), "The race. The pale mushrooms are your rival’s")
}

test "the help explains Repeat, and lists its key" {
  tab = begin()
  tab.press("p")
  expect tab.has_text(css("dialog"), "Repeat. Against your best, it opens tonight’s cap exactly at")
  expect tab.texts(css("dialog dt"))[1] == "Repeat your best’s night"
  expect tab.texts(css("dialog dd"))[1] == "R"
}
