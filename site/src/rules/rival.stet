// The other line of mushrooms in a race. It's a journey like the player's, played to its end before
// the race begins.
import ./gains { centimeters }
import ./journey { Journey, is_at_dusk, same_presses_same_night }
import ./meadow { Meadow }
import ./night { Drops, Pose }

const wild_drops = 60

pub table RivalKind | label: Str {
  challenger        | "The challenger"
  best              | "Your best"
  wild              | "The wild parasol"
}

pub type Rival { pub readonly kind: RivalKind, pub readonly line: Journey }
  claim @line.is_over()
  claim if @kind == :wild {
    every night in @line.nights() { night.stalk_water == 60 }
  }

// Gives none unless these are the stalks of exactly one finished journey in that meadow.
pub fn Rival.of(kind: RivalKind, meadow: Meadow, stalks: [Int]) -> Rival? {
  proved require kind != :wild
  claim if result is some(rival) {
    rival.kind == kind and identical(rival.line.meadow, meadow) and rival.line.stalks() == stalks
  }

  // Any journey that has been finished can be raced.
  claim every player: Journey {
    if has_finished(player, meadow, stalks) { result is not none }
  }

  var line = Journey(meadow)
  for i, stalk_water in stalks {
    invariant identical(line.meadow, meadow)
    invariant if i == 0 {
      line.past.is_empty() and is_at_dusk(line.tonight)
    } else {
      line.past.size == i - 1
        and line.tonight.stage() == :settled
        and line.tonight.stalk_water == stalks[i - 1]
    }

    invariant every k, night in line.past { night.stalk_water == stalks[k] }

    prove every player: Journey {
      if has_finished(player, meadow, stalks) { not line.is_over() }
    } by {
      if i > 0 and has_finished(player, meadow, stalks) {
        same_presses_same_night(line, player, i - 1)
      }
    }

    if line.is_over() { return none }
    line.go_on()
    line.play_night(try Drops.of(stalk_water))
  }

  prove every player: Journey {
    if has_finished(player, meadow, stalks) { line.is_over() }
  } by {
    if has_finished(player, meadow, stalks) {
      same_presses_same_night(line, player, line.past.size)
    }
  }

  if line.is_over() { Rival { kind, line } } else { none }
}

spec fn has_finished(player: Journey, meadow: Meadow, stalks: [Int]) -> Bool {
  identical(player.meadow, meadow) and player.is_over() and player.stalks() == stalks
}

pub fn Rival.wild(meadow: Meadow) -> Rival {
  claim result.kind == :wild and identical(result.line.meadow, meadow)

  var line = Journey(meadow)
  while not line.is_over() {
    invariant identical(line.meadow, meadow)
      and every night in line.past { night.stalk_water == 60 }
    invariant is_at_dusk(line.tonight)
      or (line.tonight.stage() == :settled and line.tonight.stalk_water == 60)

    line.go_on()
    line.play_night(wild_drops)
  }

  Rival { kind: :wild, line }
}

// A journey as a link gives it, such as "16-40-100".
pub fn challenge_text(journey: Journey) -> Text {
  journey.stalks().map(stalk_water => "{stalk_water}").join("-")
}

pub fn read_challenge(meadow: Meadow, text: Str) -> Rival? {
  var stalks = List<Int>()
  for figure in text.split('-') { stalks.push(try figure.parse_digits(10)) }

  Rival.of(:challenger, meadow, stalks)
}

// Where its whole journey ends.
pub fn Rival.distance(self) -> Int { @line.distance() }

// How far it had got by the player's latest dawn.
pub fn Rival.total(self, player: Journey) -> Int {
  claim if player.past.is_empty() and player.tonight.stage() != :settled { result == 0 }
  claim if player.past.size > @line.past.size { result == @distance() }

  dawns = player.past.size + (if player.tonight.stage() == :settled { 1 } else { 0 })
  @line.night_at(dawns)?.site.origin else @distance()
}

// Tonight's mushroom, unless its line has ended. It keeps to the player's clock, and is complete at
// the player's dawn.
pub fn Rival.pose(self, player: Journey) -> Pose? {
  night = try @line.night_at(player.past.size)
  if player.tonight.stage() == :settled {
    night.pose()
  } else {
    night.pose_at(player.tonight.clock)
  }
}

// The mushrooms that it left in this many nights, or in all of them if it had fewer.
pub fn Rival.grown(self, nights: Size) -> List<Pose> {
  List.filled_by(nights, index => @line.night_at(index)?.pose()).filter_map(pose => pose)
}

// Its drops for tonight, once the player may know them.
pub fn Rival.mark(self, player: Journey) -> Drops? {
  spec is_shown = player.past.size < @line.nights().size
    and (@kind == :best
      or player.tonight.stage() == :settled
      or player.tonight.clock >= 1_500 + 130 * @line.stalks()[player.past.size])
  claim (result is not none) == is_shown
  claim if result is some(drops) { drops == @line.stalks()[player.past.size] }

  night = try @line.night_at(player.past.size)
  if @kind == :best or @pose(player)?.is_open == true { night.stalk_water } else { none }
}

// Whether it's raced again when the player leaves this journey for another try.
pub fn Rival.stays_after(self, player: Journey) -> Bool {
  @kind == :challenger and not (player.is_over() and lead(player.distance(), @distance()) > 0)
}

// The millimeters to show for how far the player's total is ahead of the rival's.
pub fn lead(player: Int, rival: Int) -> Int {
  spec shown = centimeters(player) - centimeters(rival)
  claim centimeters(result.abs()) == shown.abs()
  claim (result > 0) == (shown > 0) and (result == 0) == (shown == 0)

  // Whoever went farther is never said to be behind.
  claim if player >= rival >= 0 { result >= 0 }
  claim if rival >= player >= 0 { result <= 0 }

  10 * (centimeters(player) - centimeters(rival))
}

// At each dawn, a rival has gone exactly as far as a player who has made the same presses.
pub proof fn same_presses_are_level(rival: Rival, player: Journey) {
  require identical(rival.line.meadow, player.meadow) and player.tonight.stage() == :settled
  require player.past.size <= rival.line.past.size
  require every i, night in player.nights() {
    night.stalk_water == rival.line.nights()[i].stalk_water
  }

  claim rival.total(player) == player.distance()
  claim if player.is_over() { rival.distance() == player.distance() }

  same_presses_same_night(player, rival.line, player.past.size)

  // A night that ends one line ends the other.
  prove if player.past.size < rival.line.past.size { player.can_go_on() }
}

// Between two dawns, nothing that the player does or waits for moves the rival's total.
pub proof fn a_total_moves_only_at_dawn(rival: Rival, at_dawn: Journey, later: Journey) {
  require at_dawn.tonight.stage() == :settled
  require later.past.size == at_dawn.past.size + 1 and later.tonight.stage() != :settled
  claim rival.total(later) == rival.total(at_dawn)
}
