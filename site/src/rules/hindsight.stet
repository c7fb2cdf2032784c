// What would have come of opening at another moment of the same night.
import ./census { farthest_on_damp }
import ./flight { Site }
import ./meadow { Meadow }
import ./night { Drops, shed }

// How far the line would have moved, or none if no spore would have found damp soil.
pub fn reach(meadow: Meadow, site: Site, stalk_water: Drops) -> Int? {
  places = shed(meadow, site, stalk_water).map(spore => spore.place)
  (try farthest_on_damp(meadow, places)) - site.origin
}
