// Ways to measure the page that its tests share.
import test_tabs { BoundingBox, BrowserTab, TestColor, css }

// What a press lands on, since an open dialog covers the rest of the page.
pub fn top_layer(tab: BrowserTab) -> Text {
  css(if tab.count(css("dialog")) == 0 { "html" } else { "dialog" })
}

pub fn check_no_overlaps(boxes: [BoundingBox]) {
  for i, box in boxes { expect not boxes[..i].any(other => other.overlaps(box)) }
}

// The panorama is 460 units high, with the ground at 360, and has 0.52 units to a millimeter from
// 700 mm upwind. These are written out again here, so that a slip in the painter's would show.
pub const ground_level = 360.0

pub fn across(place: Int) -> F64 { F64(place + 700) * 0.52 }

// The pixels in each of those units, as the panorama is now shown.
pub fn panorama_unit(tab: BrowserTab) -> F64 { tab.bounding_box(css("#panorama")).height / 460.0 }

// The panorama's color at a place in the meadow, this many units from its top.
pub fn panorama_color(tab: BrowserTab, place: Int, level: F64) -> TestColor {
  unit = panorama_unit(tab)
  tab.color_at(css("#panorama"), across(place) * unit, level * unit)
}
