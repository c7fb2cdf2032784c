// The nights' distances, wherever they're shown.
import test_tabs { css, wait }
import ./paint/lettering { FakeLettering, Lettering }
import ./playing { begin, come_back_to, logged, play_night }
import ./rules/journey { played }
import ./rules/meadow { Meadow, MeadowNumber }
import ./rules/night { Drops }
import ./rules/samples { long_stalks }
import ./words

test "a night's distance is the total after it less the total before it"
    with test_tabs, Lettering = FakeLettering() {
  set_time_limit(4m)
  tab = begin("/?meadow=8")
  play_night(tab, 16)
  expect tab.texts(css(".distance")) == ["4.03 m"]
  tab.click("Next night")
  play_night(tab, 40)

  // The two mushrooms are at 4,034 mm and 4,788 mm.
  expect tab.texts(css(".distance, .dawn h2")) == ["4.79 m", "A spore took root 0.76 m away"]
  expect tab.texts(css(".dawn dd")) == ["12", "32", "1", "15"]
  wait(250ms)
  expect Lettering.collect().last()?.text == "0.76 m"
}

// The parent is at 846 mm, which is shown as 0.85 m, and the best moment reaches 5,781, or 5.78 m.
test "the night's best moment is quoted in the same way" with test_tabs {
  tab = come_back_to(played(Meadow(8), [40, 40]))
  wait(1s)
  expect tab.texts(css("figcaption"))[0].ends_with("would have reached 4.93 m.")
}

test "seven nights add up in the logbook and the captions, and a reload brings the same ending"
    with test_tabs, Lettering = FakeLettering() {
  set_time_limit(10m)
  tab = begin("/?meadow=8")
  totals = ["1.36", "2.12", "3.45", "4.16", "5.69", "9.27", "13.16"]
  leads = ["2.67", "6.25", "6.83", "8.94", "10.33", "9.97", "10.05"]
  for i, drops in long_stalks {
    play_night(tab, drops)
    expect tab.texts(css("header .rival, .lead"))
      == ["The wild parasol {totals[i]} m", "{leads[i]} m ahead"]
    _ = Lettering.collect()
    tab.click(if i < 6 { "Next night" } else { "See the journey" })
  }

  panorama = Lettering.collect()
  figures: List<Text> = ["4.03 m", "4.34 m", "1.91 m", "2.82 m", "2.92 m", "3.22 m", "3.97 m"]
  expect panorama.filter_map(writing => writing.text.cut_text(" spores, ").1.map(rest => "{rest}"))
    == figures
  expect logged(tab, 8) == figures
  expect logged(tab, 9) == List.filled(7, "60")
  expect logged(tab, 10) == ["1.36 m", "0.76 m", "1.33 m", "0.71 m", "1.53 m", "3.58 m", "3.89 m"]
  expect tab.texts(css("hgroup > *")) == [
    "23.21 m in 7 nights",
    "You won by 10.05 m",
    "Your rival: The wild parasol, 13.16 m",
    "The line lives on. Of 378 spores, 43 found damp soil.",
  ]

  wait(1s)
  ending = tab.screen()
  tab.reload()
  wait(1s)
  expect tab.screen() == ending and Lettering.collect() == panorama

  tab.store(:local, "journey-8", "nonsense")
  tab.reload()
  expect tab.is_visible("Begin") and tab.is_visible("Meadow 8, best 23.21 m")
}

// The sentence's distance in centimeters, as a player would read it, or 0 if it has none.
fn figure_in(sentence: Str) -> Int {
  (before, some(_)) = sentence.cut_text(" m") else return 0
  before.split(' ').list().last()?.replace(".", "").to_int() else 0
}

test "in any journey, the dawns add up to the heading, and hindsight quotes what a dawn would" (
  number: MeadowNumber,
  stalks: List<Drops>,
) {
  var total = 0
  for nights in 1..=min(stalks.size, 7) {
    journey = played(Meadow(number), stalks[..nights])
    gained = figure_in(words.outcome(journey))
    total += gained
    expect total == figure_in(words.headline(journey))

    origin = journey.tonight.site.origin
    expect figure_in(words.hindsight(origin, [0, journey.distance() - origin], 0)) == gained
    if journey.is_over() { break }
  }
}
