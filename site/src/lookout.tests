import test_tabs { BrowserTab, becomes_true, css, wait }
import ./playing { Lockstep, begin }

with test_tabs

// How far the gust's front is from the mushroom on the map, in the meadow's millimeters.
fn gap(tab: BrowserTab) -> F64 {
  (gust, stalk) = (tab.bounding_boxes(css(".gust"))[0], tab.bounding_box(css(".stalk")))
  (stalk.x - gust.x - gust.width) * 8_500.0 / tab.bounding_box(css(".lookout svg")).width
}

test "on a phone, a gust is on the map for four seconds before it reaches the mushroom" {
  tab = begin()
  tab.resize(360, 640)
  expect tab.count(css(".gust")) == 0
  expect becomes_true(2s, () => tab.texts(css(".forecast")) == ["Fresh gust in 4 s"])
  expect 1_850.0 < gap(tab) < 2_050.0
  gust = tab.bounding_box(css(".gust"))
  expect gust.x + gust.width > tab.bounding_box(css(".lookout svg")).x + 15.0
  wait(4s)
  expect tab.texts(css(".forecast")) == ["Fresh gust now"]
  expect -150.0 < gap(tab) < 50.0
}

// The map has each gust that's due within four seconds, at its place and size, and no other.
fn check_gusts(play: Lockstep) {
  due = play.journey.tonight.site.wind.gusts.filter(gust => gust.arrives_at - play.clock() <= 4_000)
  (map, shapes) =
    (play.tab.bounding_box(css(".lookout svg")), play.tab.bounding_boxes(css(".gust")))
  expect shapes.size == due.size
  (mushroom, scale) = (play.tab.bounding_box(css(".stalk")).x, map.width / 8_500.0)
  for i, gust in due {
    front = shapes[i].x + shapes[i].width
    expect front.is_near(mushroom + 0.5 * F64(play.clock() - gust.arrives_at) * scale, 1.0)
    expect shapes[i].width.is_near(F64(gust.length) * scale, 1.0)
    expect shapes[i].height.is_near(0.9 * F64(gust.strength) * map.height / 500.0, 1.0)

    // Enough of it is inside the map to be noticed.
    expect front > map.x + 15.0 and map.y <= shapes[i].y < map.y + map.height - 10.0
  }
}

fn watch_gusts_until(edit play: Lockstep, time: Int) {
  while play.clock() < time {
    check_gusts(play)
    play.next_frame()
  }
}

test "on a phone, the map has every gust in every frame, on a later night too" {
  set_time_limit(4m)
  var play = Lockstep(width: 360, height: 640)
  watch_gusts_until(edit play, 3_750)
  play.open_cap()

  // The last of the night's seven gusts arrives at 29,867.
  watch_gusts_until(edit play, 30_000)
  expect play.tab.count(css(".gust")) == 7

  play.go_on()
  watch_gusts_until(edit play, 14_500)
  expect play.tab.count(css(".gust")) == 4
  expect play.tab.texts(css(".forecast")) == ["Soft gust in 2 s"]
}

test "on a later night, the map has each spore that has left the cap, at its place" {
  set_time_limit(4m)
  var play = Lockstep()
  play.open_cap()
  play.run_to(8_000)
  play.go_on()
  play.open_cap()
  play.run_to(3_750)

  night = play.journey.tonight
  shed = night.spores.filter(spore => spore.released_at <= night.clock)
  expect night.site.origin > 100 and 0 < night.landed().size < shed.size < night.spores.size

  // Each dot is written as "M x y h 1".
  outline = play.tab.attribute(css(".lookout .spores"), "d") else ""
  numbers = outline.split(' ').list().filter_map(word => word.to_float())
  expect numbers.size == 3 * shed.size
  for i, spore in shed {
    at = spore.position(night.clock)
    expect numbers[3 * i].is_near(at.x - F64(night.site.origin), 0.5)
    expect numbers[3 * i + 1].is_near(-at.y, 0.5)
  }
}
