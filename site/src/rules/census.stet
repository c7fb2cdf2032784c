// Counting spores where they land, and finding the one that becomes the next mushroom.
import ./meadow { Ground, Meadow, Patch }

pub data Census { damp: Int = 0, dry: Int = 0, stone: Int = 0, pond: Int = 0 }

pub fn Census.on(self, ground: Ground) -> Int {
  match ground {
    :damp => @damp
    :dry => @dry
    :stone => @stone
    :pond => @pond
  }
}

pub fn Census.total(self) -> Int { @damp + @dry + @stone + @pond }

pub fn Census.of(meadow: Meadow, places: [Int]) -> Census {
  claim every ground: Ground {
    result.on(ground) == places.count(place => meadow.ground_at(place) == ground)
  }

  // No spore is lost, and none is counted twice.
  claim result.total() == places.size

  var census = Census {}
  for place in places {
    match meadow.ground_at(place) {
      :damp => census.damp += 1
      :dry => census.dry += 1
      :stone => census.stone += 1
      :pond => census.pond += 1
    }
  }

  census
}

// Each patch that any spores landed on, and how many did.
pub fn by_patch(meadow: Meadow, places: [Int]) -> List<(Patch, Int)> {
  claim every (patch, count) in result {
    meadow.patches.has(patch) and count == number_on(patch, places) and count > 0
  }

  // No patch that has a spore is left out, and none is listed twice.
  claim every patch in meadow.patches {
    number_on(patch, places) == 0 or any (listed, _) in result { listed == patch }
  }

  claim every later in 0..result.size {
    every earlier in 0..later { result[earlier].0.to <= result[later].0.from }
  }

  (nearest, farthest) = (places.min() else return [], places.max() else return [])
  meadow.patches
    .filter(patch => patch.to > nearest and patch.from <= farthest)
    .map(patch => (patch, Int(places.count(place => patch.holds(place)))))
    .filter(((_, count)) => count > 0)
}

pub spec fn number_on(patch: Patch, places: [Int]) -> Int {
  places.count(place => patch.from <= place < patch.to)
}

pub fn farthest_on_damp(meadow: Meadow, places: [Int]) -> Int? {
  claim (result is none) == places.all(place => meadow.ground_at(place) != :damp)
  claim if result is some(farthest) { is_farthest_on_damp(meadow, places, farthest) }

  places.filter(place => meadow.ground_at(place) == :damp).max()
}

pub spec fn is_farthest_on_damp(meadow: Meadow, places: [Int], chosen: Int) -> Bool {
  places.has(chosen)
    and meadow.ground_at(chosen) == :damp
    and every place in places { place <= chosen or meadow.ground_at(place) != :damp }
}
