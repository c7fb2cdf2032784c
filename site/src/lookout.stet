// A small map of the meadow round tonight's mushroom. However narrow the screen is, it shows each
// gust from the moment that it comes into sight.
import ./rules/meadow { Meadow }
import ./rules/night { Night, Pose, height_after }
import ./rules/wind { Gust, lookout_distance }
import ./words

// The map's units are millimeters from the foot of the mushroom, and heights are negative.
const upwind = -lookout_distance - 500
const downwind = 6_000

pub view Lookout(meadow: Meadow, night: Night, rival: Pose?) {
  live origin = night.site.origin
  live grass = grass_outline(meadow, @origin)
  live patches =
    meadow.patches.filter(patch => patch.to > @origin + upwind and patch.from < @origin + downwind)

  <div class="lookout">
    <p>
      <span class="forecast">{words.forecast(night.site.wind, night.clock)}</span>
      <span class="legend">"Damp soil"</span>
    </p>
    <svg
      viewBox="{upwind} -440 {downwind - upwind} 500"
      preserveAspectRatio="none"
      role="img"
      aria-label="A map of the gusts upwind, and the ground for six meters downwind"
    >
      <path class="grass" d={@grass}/>
      if rival is some(pose) and upwind <= pose.origin - @origin <= downwind {
        (x, top) = (pose.origin - @origin, -height_after(pose.stalk_water))
        spread = (1.0 + 59.0 * pose.openness()).round()
        <g class="rival" class.open={pose.is_open} transform="translate({x} 0)">
          <path d="M 0 0 V {top}"/>
          <path d="M {-spread} {top} H {spread}"/>
        </g>
      }
      for gust in night.site.wind.in_sight(night.clock) {
        <path class="gust" d={gust_outline(gust, night.clock)}/>
      }
      for patch in @patches {
        <rect
          class={patch.ground.name}
          x={patch.from - @origin}
          width={patch.to - patch.from}
          height="60"
        />
      }
      <path class="spores" d={spore_dots(night)}/>
      <path class="stalk" d="M 0 0 V {-night.height()}"/>
      <path class="cap" class.open={night.is_open} d="M -40 {-night.height()} h 80"/>
    </svg>
  </div>
}

fn grass_outline(meadow: Meadow, origin: Int) -> Text {
  var outline = "M {upwind} 0"
  for x in upwind..=downwind by 100 {
    outline += " L {x} {-meadow.grass_at(F64(origin + x)).round()}"
  }

  outline + " V 0"
}

fn spore_dots(night: Night) -> Text {
  var dots = ""
  for spore in night.spores {
    if night.clock < spore.released_at { continue }
    at = spore.position(night.clock)
    dots += "M {(at.x - F64(night.site.origin)).round()} {-at.y.round()} h 1 "
  }

  dots
}

// This is a graph of the gust's push, so the strongest gusts are the tallest.
fn gust_outline(gust: Gust, time: Int) -> Text {
  "M {gust.front(time)} 0 q {-gust.length / 2} {-gust.strength * 9 / 5} {-gust.length} 0"
}
