// A table of every night that the player or the rival played.
import fields
import extra/data_table { column }
import ./rules/census { Census }
import ./rules/gains { gain_of }
import ./rules/journey { Journey }
import ./rules/meadow { Ground }
import ./rules/rival { Rival }
import ./words

// A line has no figures for a night that it didn't play, and no distance if none of its spores
// rooted.
pub data Entry {
  night: Int,
  stalk_water: Int?,
  spores: Int?,
  damp: Int?,
  dry: Int?,
  stone: Int?,
  pond: Int?,
  distance: Int?,
  rival_water: Int?,
  rival_distance: Int?,
}

pub Entry is fields.Fields

fn entry(journey: Journey, rival: Rival, index: Int) -> Entry {
  own = journey.night_at(index)
  rivals = rival.line.night_at(index)
  counts = own.map(night => Census.of(journey.meadow, night.landed()))
  Entry {
    night: index + 1,
    stalk_water: own?.stalk_water,
    spores: own?.spores.size,
    damp: counts?.damp,
    dry: counts?.dry,
    stone: counts?.stone,
    pond: counts?.pond,
    distance: if own is some(night) { gain_of(journey.meadow, night) } else { none },
    rival_water: rivals?.stalk_water,
    rival_distance: if rivals is some(night) { gain_of(journey.meadow, night) } else { none },
  }
}

pub view Logbook(journey: Journey, rival: Rival) {
  live nights = max(journey.night_number(), rival.line.night_number())
  live rows = List.filled_by(@nights, index => entry(journey, rival, index))
  live columns = [
    column("night", "Night"),
    column("stalk_water", "Stalk drops"),
    column("spores", "Spores"),
    column("damp", Ground.damp.label),
    column("dry", Ground.dry.label),
    column("stone", Ground.stone.label),
    column("pond", Ground.pond.label),
    column("distance", "Distance"),
    column("rival_water", "Rival drops"),
    column("rival_distance", "Rival distance"),
  ]
  live table = data_table.table(@rows, row => "{row.night}", @columns)

  <data_table.Table table={@table} label="Night by night" cards={false} class="nights">
    view cell(row, field) {
      match field {
        "night" => "Night {row.night}"
        "distance" => if row.stalk_water is not none { <Distance gain={row.distance}/> }
        "rival_distance" => if row.rival_water is not none { <Distance gain={row.rival_distance}/> }
        else => "{@table.cell_text(row, field)}"
      }
    }
  </data_table.Table>
}

view Distance(gain: Int?) {
  if gain is some(distance) {
    {words.meters(distance)}
  } else {
    <span class="none">"None rooted"</span>
  }
}
