// The ground and the grass. A place is in millimeters downwind of the first mushroom.
import random
import ./curves { mix, rolling }

// No journey reaches either edge, and the ground beyond them is dry.
const upwind_edge = -5_000
const downwind_edge = 100_000

// The meadow gets drier as far as this place, and then stays as it is.
const driest_place = 12_000

pub const meadow_count = 99_999

pub type MeadowNumber = Int where 1 <= it <= meadow_count

pub table Ground | label: Str {
  damp           | "Damp soil"
  dry            | "Dry ground"
  stone          | "Stones"
  pond           | "Water"
}

pub data Patch { key from: Int, to: Int, ground: Ground }

pub fn Patch.holds(self, place: Int) -> Bool { @from <= place < @to }

pub type Meadow { pub readonly number: MeadowNumber, pub readonly patches: List<Patch> }
  // No place is in two patches.
  claim every patch in @patches { patch.from <= patch.to }
  claim every later in 0..@patches.size {
    every earlier in 0..later { @patches[earlier].to <= @patches[later].from }
  }

// The same number always gives the same meadow.
pub fn Meadow.new(number: MeadowNumber) -> Meadow {
  var rng = random.new(number)
  var meadow = Meadow.of(number, [(:damp, 260)])
  while meadow.end() < downwind_edge {
    dryness = min(meadow.end(), driest_place) * 100 / driest_place
    meadow.add_gap(rng.between(220, 460) + dryness * rng.between(2, 7), edit rng)
    meadow.add(:damp, rng.between(170, 260) - dryness)
  }

  meadow
}

// A meadow with these grounds and widths from place 0 on. The soil just upwind of that is damp.
pub fn Meadow.of(number: MeadowNumber, stretches: [(Ground, Int)]) -> Meadow {
  var meadow = Meadow { number, patches: [] }
  meadow.add(:dry, -upwind_edge - 200)
  meadow.add(:damp, 200)
  for (ground, width) in stretches { meadow.add(ground, width) }

  meadow
}

fn Meadow.end(self) -> Int { @patches.last()?.to else upwind_edge }

// More of the same ground widens the last patch.
fn Meadow.add(edit self, ground: Ground, width: Int) {
  require width > 0

  from = @end()
  if @patches.last()?.ground == ground {
    @patches[@patches.size - 1].to = from + width
  } else {
    @patches.push(Patch { from, to: from + width, ground })
  }
}

// Adds ground where nothing can grow. A wide gap often has stones or a pond in its middle.
fn Meadow.add_gap(edit self, width: Int, edit rng: random.Rng) {
  if width < 380 or rng.chance(0.25) { return @add(:dry, width) }
  bank = width * rng.between(18, 30) / 100
  @add(:dry, bank)
  @add(if rng.chance(0.5) { :stone } else { :pond }, width - 2 * bank)
  @add(:dry, bank)
}

pub fn Meadow.ground_at(self, place: Int) -> Ground {
  claim every patch in @patches {
    if patch.holds(place) { result == patch.ground }
  }

  claim result == :dry or @patches.any(patch => patch.holds(place))

  @patches.first_where(patch => patch.holds(place))?.ground else :dry
}

// How tall the grass stands, in millimeters. Even the tallest is lower than a full stalk.
pub fn Meadow.grass_at(self, place: F64) -> F64 {
  swathes = rolling(place / 1100.0, @number)
  tufts = rolling(place / 310.0, -@number)
  mix(70.0, 270.0, 0.8 * swathes + 0.2 * tufts)
}
