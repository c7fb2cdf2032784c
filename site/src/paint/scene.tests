import test_tabs { BrowserTab, css, wait }
import ../playing { Lockstep, come_back_to }
import ../rules/journey { played }
import ./framing { frame }
import ./lettering { FakeLettering, Lettering, Writing, check_counts, counts_in, tally }

with test_tabs
with Lettering = FakeLettering()

// A test's browser paints several times in a frame, and the first comes before the clock has moved.
fn read_next_frame(edit play: Lockstep) -> List<Writing> {
  _ = Lettering.collect()
  play.next_frame()
  Lettering.collect()
}

fn expected_counts(play: Lockstep) -> List<Int> {
  tally(play.journey.meadow, [play.journey.tonight]).map(((_, count)) => count)
}

// The frame's first picture may have the old counts, and all the others have the new ones.
fn check_next_frame(edit play: Lockstep) {
  earlier = expected_counts(play)
  var counts = counts_in(read_next_frame(edit play))
  later = expected_counts(play)
  expect counts.ends_with(later)
  while not later.is_empty() and counts.ends_with(later) {
    counts.truncate(counts.size - later.size)
  }

  expect counts.is_empty() or counts == earlier
}

test "in every frame, the picture counts just those of tonight's spores that are down" {
  set_time_limit(4m)
  var play = Lockstep()
  for (opened_at, spores, flag) in [(3_750, 83, "1.25 m"), (8_250, 49, "3.33 m")] {
    if play.journey.can_go_on() { play.go_on() }
    play.run_to(opened_at)
    play.open_cap()
    while play.journey.tonight.stage() != :settled { check_next_frame(edit play) }

    // The camera takes a while to come to rest.
    play.run_to(play.clock() + 2_500)
    canvas = play.tab.bounding_box(css(".stage"))
    camera = frame(play.journey, canvas.width, canvas.height)
    writings = Set.of(read_next_frame(edit play)).keys()
    check_counts(writings, camera, tally(play.journey.meadow, [play.journey.tonight]))
    expect counts_in(writings).sum() == spores
    expect writings.last()?.text == flag
    expect play.tab.is_visible("A spore took root {flag} away")
    expect play.tab.is_visible("{spores} spores landed")
  }
}

// What's written in a picture of the dawn, once the report and the camera have come to rest.
fn read_dawn(tab: BrowserTab, width: Int, height: Int) -> List<Writing> {
  tab.resize(width, height)
  wait(3s)
  _ = Lettering.collect()
  wait(250ms)
  Set.of(Lettering.collect()).keys()
}

test "on an upright phone, a short flight's dawn shows the parent, its count and the flag" {
  set_time_limit(120s)
  tab = come_back_to(played(Meadow(8), [50]))
  for (width, height) in [(390, 800), (360, 640)] {
    writings = read_dawn(tab, width, height)
    (count, flag) = (writings[0], writings[writings.size - 1])
    expect count.text == "3" and count.x > 11 and flag.text == "1.42 m" and flag.x < width - 32

    // The parent stands just upwind of its patch's middle, and the count is 56 pixels underground.
    stalk =
      List.filled_by(10, i => tab.color_at(css(".stage"), F64(count.x - i), F64(count.y - 66)))
    expect stalk.any(color => color.r > 170)
  }
}

test "on any phone, the dawn report covers neither the parent's cap nor the flag" {
  set_time_limit(4m)
  journey = played(Meadow(8), [each(50, 87, 92)])
  tab = come_back_to(journey, has_touch: true)
  (patch, _) = tally(journey.meadow, [journey.tonight])[0]
  for (width, height) in [(360, 640), (375, 667), (412, 732), (667, 375)] {
    writings = read_dawn(tab, width, height)

    // The first count and the flag give the picture's scale. The flag's words are 58 pixels up.
    (count, flag) = (writings[0], writings[writings.size - 1])
    scale = F64(flag.x - count.x) / F64(journey.distance() - (patch.from + patch.to) / 2)
    cap_top = F64(flag.y + 58) - scale * F64(journey.tonight.height() + 40)
    report = tab.bounding_box(css(".dawn"))
    expect report.y + report.height < min(cap_top, F64(flag.y - 16))
  }
}
