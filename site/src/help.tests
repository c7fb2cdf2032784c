import test_tabs { BrowserTab, css, wait }
import ./playing { begin, grow_to, spores_left }

with test_tabs

test "the help pauses the night, and Space opens the cap again afterward" {
  set_time_limit(120s)
  tab = begin()
  grow_to(tab, 5)
  tab.click("Pause and help")
  wait(3s)
  expect tab.is_visible(css("dialog"))
  tab.press("space")
  expect spores_left(tab) == 95 and tab.is_visible("Open the parasol")

  grow_to(tab, 8)
  tab.press("p")
  wait(3s)
  tab.press("escape")
  tab.press("space")
  expect spores_left(tab) == 92 and tab.is_visible("Drifting…")
}

fn is_in_view(tab: BrowserTab, target: Str) -> Bool {
  (box, dialog) = (tab.bounding_box(target), tab.bounding_box(css("dialog")))
  dialog.y < box.y and box.y + box.height <= dialog.y + dialog.height
}

test "in any window, the help shows its start and the way back, and can be read to its end" {
  set_time_limit(120s)
  tab = begin()
  for (width, height) in [(320, 568), (360, 640), (667, 375), (740, 300), (800, 600), (900, 900)] {
    tab.resize(width, height)
    tab.press("p")
    for _ in 1..=2 {
      wait(500ms)
      expect is_in_view(tab, css("dialog h2")) and is_in_view(tab, "Back to the meadow")
    }

    expect tab.is_focused("Back to the meadow")

    tab.scroll_by(css("dialog"), 0.0, 2_000.0)
    (keys, button) = (tab.bounding_box(css("dialog dl")), tab.bounding_box("Back to the meadow"))
    expect keys.y + keys.height <= button.y and is_in_view(tab, "Back to the meadow")
    tab.press("escape")
  }
}

test "the help explains the race" {
  tab = begin()
  tab.press("p")
  expect tab.has_text(css("dialog"), "The race. The pale mushrooms are your rival’s")
}

test "the help explains Repeat, and lists its key" {
  tab = begin()
  tab.press("p")
  expect tab.has_text(css("dialog"), "Repeat. Against your best, it opens tonight’s cap exactly at")
  expect tab.texts(css("dialog dt"))[1] == "Repeat your best’s night"
  expect tab.texts(css("dialog dd"))[1] == "R"
}
