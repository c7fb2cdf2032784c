// Steps that the page tests share.
import test_tabs { BrowserTab, css, open_blank_tab, wait }

pub fn open_game(address: Str = "/?meadow=1") -> BrowserTab {
  tab = open_blank_tab()
  tab.resize(800, 600)
  tab.set_frame_rate(4)
  tab.visit(address)
  tab
}

pub fn begin() -> BrowserTab {
  tab = open_game()
  tab.click("Begin")
  tab
}

pub fn spores_left(tab: BrowserTab) -> Int {
  tab.texts(css(".water b"))[1].to_int() else panic("the gauge shows no number")
}

// Waits until the stalk has had exactly this much water. Frames are quick only for the last drops.
pub fn grow_to(tab: BrowserTab, drops: Int) {
  while spores_left(tab) > 100 - drops + 8 { wait(500ms) }
  tab.set_frame_rate(10)
  while spores_left(tab) > 100 - drops { wait(100ms) }
  tab.set_frame_rate(4)
  expect spores_left(tab) == 100 - drops
}

pub fn wait_for_dawn(tab: BrowserTab) {
  for _ in 0..20 {
    if tab.count(css(".dawn")) == 0 { wait(1s) }
  }

  expect tab.is_visible(css(".dawn"))
}

pub fn play_night(tab: BrowserTab, drops: Int) {
  grow_to(tab, drops)
  tab.click("Open the parasol")
  wait_for_dawn(tab)
}

// In the first meadow, this takes root 1.25 m away, and then spends the second night on stalk.
pub fn finish_short_journey(tab: BrowserTab) {
  play_night(tab, 17)
  tab.click("Next night")
  wait_for_dawn(tab)
  tab.click("See the journey")
}
