import ../rules/wind { Gust }

// The wind at one instant, as a picture needs it. `seconds` drives swaying and twinkling, which go
// on whatever the night's clock does.
pub data Air { gusts: List<Gust> = [], origin: Int = 0, clock: Int = 0, seconds: F64 = 0.0 }

// How hard it's gusting at a place, from 0 to about 1.
pub fn Air.gustiness(self, place: F64) -> F64 {
  distance = place.to_int_clamped() - @origin
  F64(@gusts.sum(gust => gust.push(distance, @clock))) / 480.0
}

// How far the tip of a plant leans downwind, as a share of its height.
pub fn Air.lean(self, place: F64) -> F64 {
  sway = 0.05 * (@seconds * 1.5 - place / 170.0).sin()
  0.07 + sway + @gustiness(place) * (0.55 + 0.07 * (@seconds * 9.0 - place / 45.0).sin())
}
