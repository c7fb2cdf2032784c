// The other line of mushrooms in a race. It's a journey like the player's, played to its end before
// the race begins.
import ./gains { centimeters }
import ./journey { Journey }
import ./meadow { Meadow }
import ./night { Drops, Pose }

const wild_drops = 60

pub table RivalKind | label: Str {
  challenger        | "The challenger"
  best              | "Your best"
  wild              | "The wild parasol"
}

pub type Rival { pub readonly kind: RivalKind, pub readonly line: Journey }
  claim @line.is_over()

// Gives none unless these are the stalks of exactly one finished journey in that meadow.
pub fn Rival.of(kind: RivalKind, meadow: Meadow, stalks: [Int]) -> Rival? {
  var line = Journey(meadow)
  for stalk_water in stalks {
    if line.is_over() { return none }
    line.go_on()
    line.play_night(try Drops.of(stalk_water))
  }

  if line.is_over() { Rival { kind, line } } else { none }
}

pub fn Rival.wild(meadow: Meadow) -> Rival {
  var line = Journey(meadow)
  while not line.is_over() {
    line.go_on()
    line.play_night(wild_drops)
  }

  Rival { kind: :wild, line }
}

// A journey as a link gives it, such as "16-40-100".
pub fn challenge_text(journey: Journey) -> Text {
  journey.stalks().map(stalk_water => "{stalk_water}").join("-")
}

pub fn read_challenge(meadow: Meadow, text: Str) -> Rival? {
  var stalks = List<Int>()
  for figure in text.split('-') { stalks.push(try figure.parse_digits(10)) }

  Rival.of(:challenger, meadow, stalks)
}

// Where its whole journey ends.
pub fn Rival.distance(self) -> Int { @line.distance() }

// How far it had got by the player's latest dawn.
pub fn Rival.total(self, player: Journey) -> Int {
  dawns = player.past.size + (if player.tonight.stage() == :settled { 1 } else { 0 })
  @line.night_at(dawns)?.site.origin else @distance()
}

// Tonight's mushroom, unless its line has ended. It keeps to the player's clock, and is complete at
// the player's dawn.
pub fn Rival.pose(self, player: Journey) -> Pose? {
  night = try @line.night_at(player.past.size)
  if player.tonight.stage() == :settled {
    night.pose()
  } else {
    night.pose_at(player.tonight.clock)
  }
}

// The mushrooms that it left in this many nights, or in all of them if it had fewer.
pub fn Rival.grown(self, nights: Size) -> List<Pose> {
  List.filled_by(nights, index => @line.night_at(index)?.pose()).filter_map(pose => pose)
}

// Its drops for tonight, once the player may know them.
pub fn Rival.mark(self, player: Journey) -> Drops? {
  night = try @line.night_at(player.past.size)
  if @kind == :best or @pose(player)?.is_open == true { night.stalk_water } else { none }
}

// Whether it's raced again when the player leaves this journey for another try.
pub fn Rival.stays_after(self, player: Journey) -> Bool {
  @kind == :challenger and not (player.is_over() and lead(player.distance(), @distance()) > 0)
}

// The millimeters to show for how far the player's total is ahead of the rival's.
pub fn lead(player: Int, rival: Int) -> Int { 10 * (centimeters(player) - centimeters(rival)) }
