// The sentences and figures that the page works out.
import ./rules/wind { Wind }
import ./rules/census { Census }
import ./rules/gains { centimeters, gain, gain_of }
import ./rules/journey { Journey }
import ./rules/night { Night, time_per_drop }
import ./rules/rival { Rival, lead }

table gust_name(strength: Int) -> Str {
  0..=279   => "Soft gust"
  280..=379 => "Fresh gust"
  else      => "Strong gust"
}

// Tells of the next gust whose strongest part has yet to pass the mushroom.
pub fn forecast(wind: Wind, time: Int) -> Text {
  gust = wind.in_sight(time).first_where(each => each.front(time) < each.length / 2) else {
    return if wind.speed_at(0, time) > wind.breeze { "The gust is passing" } else { "Light breeze" }
  }

  seconds = (gust.arrives_at - time).ceil_div(1_000)
  "{gust_name(gust.strength)} " + (if seconds > 0 { "in {seconds} s" } else { "now" })
}

pub fn meters(millimeters: Int) -> Text {
  shown = centimeters(millimeters)
  "{shown / 100}.{(shown % 100).zero_pad(2)} m"
}

// What the player should know right now.
pub fn advice(journey: Journey) -> Text {
  night = journey.tonight
  if night.is_open { return whereabouts(night) }
  if night.stage() == :sprouting { return "A hundred drops of water must last the night." }
  if night.spore_water() <= 15 {
    return "The water is running out. Open while there are spores!"
  }

  if F64(night.height()) < journey.meadow.grass_at(F64(night.site.origin)) {
    return "The wind is weak down here. Rise above the grass."
  }

  "Clear of the grass. The cap is slow, so open a second before a gust."
}

fn whereabouts(night: Night) -> Text {
  if night.spores.is_empty() { return "The stalk has drunk every drop." }
  held = night.spores.count(spore => night.clock < spore.released_at)
  landed = night.landed().size
  "{held} in the cap · {night.spores.size - held - landed} in the air · {landed} landed"
}

pub fn outcome(journey: Journey) -> Text {
  if journey.tonight.spores.is_empty() { return "All stalk, and no spores" }
  gained = gain_of(journey.meadow, journey.tonight) else return "No spore found damp soil"
  "A spore took root {meters(gained)} away"
}

pub fn name_and_distance(rival: Rival) -> Text { "{rival.kind.label}, {meters(rival.distance())}" }

pub fn standing(journey: Journey, rival: Rival) -> Text {
  ahead = lead(journey.distance(), rival.total(journey))
  if ahead == 0 { return "Level" }
  if ahead > 0 { "{meters(ahead)} ahead" } else { "{meters(-ahead)} behind" }
}

// `reaches` has the distance from `origin` for each amount of stalk water, which is 0 where nothing
// took root.
pub fn hindsight(origin: Int, reaches: [Int], chosen: Int) -> Text {
  best = reaches.max() else 0
  if best == 0 { return "No moment would have worked tonight." }
  if reaches.get(chosen) == best { return "That was the night’s best moment." }
  best_gain = meters(gain(origin, origin + best))
  if reaches.get(chosen) is some(reached) and reached * 100 >= best * 95 {
    return "Very nearly the night’s best: {best_gain}."
  }

  best_drops = reaches.find(best) else panic("the best reach is one of them")
  seconds = F64((best_drops - chosen).abs() * time_per_drop) / 1000.0
  direction = if best_drops < chosen { "earlier" } else { "later" }
  "Opening {seconds.to_fixed(1)} s {direction} would have reached {best_gain}."
}

pub fn headline(journey: Journey) -> Text {
  "{meters(journey.distance())} in {journey.night_number().with_noun("night", "nights")}"
}

pub fn epitaph(journey: Journey) -> Text {
  counts = Census.of(journey.meadow, journey.landed())
  if counts.total() == 0 {
    return "The line ended where it began, without a single spore."
  }

  fate = if journey.heir() is none { "The line ended here." } else { "The line lives on." }
  "{fate} Of {counts.total().with_noun("spore", "spores")}, {counts.damp} found damp soil."
}

// This is against the rival's whole journey, however early the player's ended.
pub fn verdict(journey: Journey, rival: Rival) -> Text {
  margin = lead(journey.distance(), rival.distance())
  if margin == 0 { return "A dead heat" }
  if margin > 0 { "You won by {meters(margin)}" } else { "You lost by {meters(-margin)}" }
}
