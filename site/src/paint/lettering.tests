import ../rules/meadow { Meadow, Patch }
import ../rules/night { Night }
import ./camera { Camera }

pub data Writing { text: Text, x: Int, y: Int }

// Keeps what the page would have painted.
pub shared type FakeLettering { writings: List<Writing> = [] }

pub fn FakeLettering.new() -> FakeLettering { FakeLettering {} }

pub FakeLettering is Lettering {
  fn write(edit self, pen: Pen, text: Str, x: F64, y: F64) {
    @writings.push(Writing { text, x: x.to_int_clamped(), y: y.to_int_clamped() })
  }
}

// What has been written since this was last called.
pub fn FakeLettering.collect(edit self) -> List<Writing> { replace(edit @writings, []) }

pub fn counts_in(writings: [Writing]) -> List<Int> {
  writings.filter_map(writing => writing.text.to_int())
}

// A plain count of the spores that are down on each patch, which shares no code with the page's.
pub fn tally(meadow: Meadow, nights: [Night]) -> List<(Patch, Int)> {
  var rows = List<(Patch, Int)>()
  for patch in meadow.patches {
    var count = 0
    for night in nights {
      for spore in night.spores {
        if spore.lands_at <= night.clock and patch.from <= spore.place < patch.to { count += 1 }
      }
    }

    if count > 0 { rows.push((patch, count)) }
  }

  rows
}

// Each of these counts is written under its own patch, and no other count is written.
pub fn check_counts(writings: [Writing], camera: Camera, expected: [(Patch, Int)]) {
  expect counts_in(writings) == expected.map(((_, count)) => count)
  for i, writing in writings.filter(each => each.text.to_int() is not none) {
    (patch, _) = expected[i]
    expect camera.x_of(F64(patch.from)) < F64(writing.x) < camera.x_of(F64(patch.to))
    expect camera.ground < F64(writing.y) < camera.height
  }
}
