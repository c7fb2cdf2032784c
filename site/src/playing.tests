// Steps that the page tests share.
import json
import test_tabs { BrowserTab, css, open_blank_tab, wait }
import ./rules/journey { Journey, played }
import ./rules/kept { KeptJourney, KeptRival }
import ./rules/meadow { Meadow }
import ./rules/night { Drops }

pub fn open_game(
  address: Str = "/?meadow=1",
  browser: Str = "tab",
  has_touch: Bool = false,
) -> BrowserTab {
  tab = open_blank_tab(browser: browser)
  if has_touch { tab.add_touch_screen() }
  tab.resize(800, 600)
  tab.set_frame_rate(4)
  tab.visit(address)
  tab
}

pub fn begin(address: Str = "/?meadow=1") -> BrowserTab {
  tab = open_game(address)
  tab.click("Begin")
  tab
}

pub fn keep(
  tab: BrowserTab,
  journey: Journey,
  is_on_ending: Bool = false,
  rival: KeptRival = :wild,
) {
  kept = json.encode(KeptJourney.of(journey, is_on_ending, rival))
  tab.store(:local, "journey-{journey.meadow.number}", kept)
}

// What's saved for one best. It's written out here, so that the page has to go on reading this
// text.
pub fn bests_text(number: Int, distance: Int, stalks: [Drops] = []) -> Text {
  distances = "\"distances\":[[{number},{distance}]]"
  if stalks.is_empty() { return "\{{distances}}" }
  "\{{distances},\"stalks\":[[{number},[{stalks.map(drops => "{drops}").join(",")}]]]}"
}

// Makes this journey the best in meadow 8.
pub fn keep_best(tab: BrowserTab, stalks: [Drops]) {
  tab.store(:local, "bests", bests_text(8, played(Meadow(8), stalks).distance(), stalks: stalks))
}

// Opens the page at a journey that was left on an earlier visit, which is quicker than playing it.
pub fn come_back_to(
  journey: Journey,
  is_on_ending: Bool = false,
  has_touch: Bool = false,
  rival: KeptRival = :wild,
) -> BrowserTab {
  tab = open_game("/?meadow={journey.meadow.number}", has_touch: has_touch)
  keep(tab, journey, is_on_ending: is_on_ending, rival: rival)
  tab.reload()
  tab
}

// The title screen's rival, and its notice if it has one.
pub fn introduction(tab: BrowserTab) -> List<Text> {
  tab.texts(css(".cover .rival, .cover .notice"))
}

// The player's total, the rival's name and total, and at dawn the lead.
pub fn standings(tab: BrowserTab) -> List<Text> {
  tab.texts(css(".distance, header .rival, .lead"))
}

// A column of the logbook, counting from 1.
pub fn logged(tab: BrowserTab, column: Int) -> List<Text> {
  tab.texts(css("tbody td:nth-child({column})"))
}

pub fn spores_left(tab: BrowserTab) -> Int {
  tab.texts(css(".water b"))[1].to_int() else panic("the gauge shows no number")
}

// Waits until the stalk has had exactly this much water. Frames are quick only for the last drops.
pub fn grow_to(tab: BrowserTab, drops: Int) {
  while spores_left(tab) > 100 - drops + 8 { wait(500ms) }
  tab.set_frame_rate(10)
  while spores_left(tab) > 100 - drops { wait(100ms) }
  tab.set_frame_rate(4)
  expect spores_left(tab) == 100 - drops
}

pub fn wait_for_dawn(tab: BrowserTab) {
  for _ in 0..20 {
    if tab.count(css(".dawn")) == 0 { wait(1s) }
  }

  expect tab.is_visible(css(".dawn"))
}

pub fn play_night(tab: BrowserTab, drops: Int) {
  grow_to(tab, drops)
  tab.click("Open the parasol")
  wait_for_dawn(tab)
}

// Opens no more caps, and goes on to the ending, whose buttons work once it has shown for a while.
pub fn end_journey(tab: BrowserTab, shown_for: Duration = 1s) {
  if tab.is_visible("Next night") { tab.click("Next night") }
  wait_for_dawn(tab)
  tab.click("See the journey")
  wait(shown_for)
}

// The page, and a journey that's kept in step with it, so that a test knows to the millisecond what
// each frame ought to show.
pub data Lockstep { tab: BrowserTab, journey: Journey }

pub fn Lockstep.new(width: Int = 800, height: Int = 600) -> Lockstep {
  var play = Lockstep { tab: begin(), journey: Journey(Meadow(1)) }
  play.tab.resize(width, height)
  play.sprout()
  play
}

// The page's clock moves 250 ms a frame, so it's at exactly 1,500 when the button changes.
fn Lockstep.sprout(edit self) {
  while @tab.is_visible("Sprouting…") { wait(250ms) }
  @journey.advance(1_500)
}

pub fn Lockstep.clock(self) -> Int { @journey.tonight.clock }

pub fn Lockstep.next_frame(edit self) {
  wait(250ms)
  @journey.advance(250)
}

// Stops at the first frame that's at or after this time of the night.
pub fn Lockstep.run_to(edit self, time: Int) {
  while @clock() < time { @next_frame() }
}

pub fn Lockstep.open_cap(edit self) {
  @tab.click("Open the parasol")
  @journey.open_cap()
  expect spores_left(@tab) == @journey.tonight.spores.size
}

pub fn Lockstep.go_on(edit self) {
  @tab.click("Next night")
  @journey.go_on()
  @sprout()
}
