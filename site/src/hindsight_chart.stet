// A bar for each moment at which the cap could have opened, as tall as the distance it would have
// won.
import ./rules/hindsight { reach }
import ./rules/meadow { Meadow }
import ./rules/night { Night, night_water, sprouting_time, time_per_drop }
import ./sentence { Sentence }
import ./words

const chart_height = 30.0

pub view HindsightChart(meadow: Meadow, night: Night) {
  var reaches: List<Int> = []
  live best = @reaches.max() else 0

  // That's five thousand flights, so they're spread over many frames.
  task replay_night {
    for drops in 0..night_water {
      @reaches.push(reach(meadow, night.site, drops) else 0)
      if drops % 4 == 0 { await sleep(20ms) }
    }
  }

  <figure>
    <figcaption>
      if @reaches.size < night_water {
        "If you had opened at another moment…"
      } else {
        <Sentence text={words.hindsight(night.site.origin, @reaches, night.stalk_water)}/>
      }
    </figcaption>
    <svg
      viewBox="0 0 {night_water} {chart_height}"
      preserveAspectRatio="none"
      role="img"
      aria-label="The distance for each moment of opening"
    >
      for gust in night.site.wind.gusts {
        arrival = F64(gust.arrives_at - sprouting_time) / F64(time_per_drop)
        <path class="arrival" d="M {arrival} 0 V {chart_height}"/>
      }
      for drops, distance in @reaches key drops {
        height = 0.5 + (chart_height - 0.5) * F64(distance) / F64(max(@best, 1))
        <rect
          class.chosen={drops == night.stalk_water}
          x={drops}
          y={chart_height - height}
          width="0.8"
          height={height}
        />
      }
    </svg>
    <p>
      <span>"Early"</span>
      <span><b>"Yours is gold."</b>" Dotted lines are gusts."</span>
      <span>"Late"</span>
    </p>
  </figure>
}
