// The race as the page shows it, from the title screen to each dawn.
import test_tabs { css, wait }
import ./playing { come_back_to, grow_to, open_game, standings, wait_for_dawn }
import ./rules/journey { played }
import ./rules/meadow { Meadow }

with test_tabs

test "the title screen names the wild parasol, whose total moves only at the player's dawn" {
  set_time_limit(4m)
  tab = open_game("/?meadow=8")
  expect tab.texts(css(".cover .rival")) == ["Your rival: The wild parasol, 13.16 m"]
  tab.click("Begin")
  grow_to(tab, 16)
  tab.click("Open the parasol")
  while tab.count(css(".dawn")) == 0 {
    expect tab.texts(css("header .rival")) == ["The wild parasol 0.00 m"]
    wait(500ms)
  }

  expect standings(tab) == ["4.03 m", "The wild parasol 1.36 m", "2.67 m ahead"]
  tab.click("Next night")
  expect standings(tab) == ["4.03 m", "The wild parasol 1.36 m"]
  wait_for_dawn(tab)
  expect standings(tab) == ["4.03 m", "The wild parasol 2.12 m", "1.91 m ahead"]
}

test "in any window, the dawn report has the lead, and covers none of the top bar" {
  set_time_limit(120s)
  tab = come_back_to(played(Meadow(8), [16, 76, 16, 52, 76, 28, 58]), has_touch: each(false, true))
  wait(1s)
  for (width, height) in [
    (360, 640), (667, 375), (720, 900), (800, 600), (1_088, 600), (1_280, 400),
  ] {
    tab.resize(width, height)
    expect standings(tab) == ["23.21 m", "The wild parasol 13.16 m", "10.05 m ahead"]
    expect not tab.overflows_horizontally(css("html, .dawn"))
    expect tab.bounding_box(css(".lead")).height < 25.0
    boxes = tab.bounding_boxes(css(".progress, header .rival, .meadow, .tools, .dawn"))
    for i, box in boxes {
      expect box.y >= 0.0 and not boxes[..i].any(other => other.overlaps(box))
    }
  }
}
