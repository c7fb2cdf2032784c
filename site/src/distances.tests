// The nights' distances, wherever they're shown.
import test_tabs { css, wait }
import ./paint/lettering { FakeLettering, Lettering }
import ./playing { open_game, play_night }
import ./rules/journey { played }
import ./rules/meadow { Meadow, MeadowNumber }
import ./rules/night { Drops }
import ./words

test "a night's distance is the total after it less the total before it"
    with test_tabs, Lettering = FakeLettering() {
  set_time_limit(4m)
  tab = open_game("/?meadow=8")
  tab.click("Begin")
  play_night(tab, 16)
  expect tab.texts(css(".distance")) == ["4.03 m"]
  tab.click("Next night")
  play_night(tab, 40)

  // The two mushrooms are at 4,034 mm and 4,788 mm.
  expect tab.texts(css(".distance, .dawn h2")) == ["4.79 m", "A spore took root 0.76 m away"]
  expect tab.texts(css(".dawn dd")) == ["12", "32", "1", "15"]
  wait(250ms)
  expect Lettering.collect().last()?.text == "0.76 m"
}

// The sentence's distance in centimeters, as a player would read it, or 0 if it has none.
fn figure_in(sentence: Str) -> Int {
  (before, some(_)) = sentence.cut_text(" m") else return 0
  before.split(' ').list().last()?.replace(".", "").to_int() else 0
}

test "in any journey, the dawns add up to the heading, and hindsight quotes what a dawn would" (
  number: MeadowNumber,
  stalks: List<Drops>,
) {
  var total = 0
  for nights in 1..=min(stalks.size, 7) {
    journey = played(Meadow(number), stalks[..nights])
    gained = figure_in(words.outcome(journey))
    total += gained
    expect total == figure_in(words.headline(journey))

    origin = journey.tonight.site.origin
    expect figure_in(words.hindsight(origin, [0, journey.distance() - origin], 0)) == gained
    if journey.is_over() { break }
  }
}
