// A table of the journey's nights.
import fields
import extra/data_table { column }
import ./rules/census { Census }
import ./rules/gains { gain_of }
import ./rules/journey { Journey }
import ./rules/meadow { Ground }
import ./words

pub data Entry {
  night: Int,
  stalk_water: Int,
  spores: Int,
  damp: Int,
  dry: Int,
  stone: Int,
  pond: Int,
  distance: Int?,
}

pub Entry is fields.Fields

fn entries(journey: Journey) -> List<Entry> {
  var rows = List<Entry>()
  for i, night in journey.nights() {
    Census { damp, dry, stone, pond } = Census.of(journey.meadow, night.landed())
    distance = gain_of(journey.meadow, night)
    (stalk_water, spores) = (night.stalk_water, night.spores.size)
    rows.push(Entry { night: i + 1, stalk_water, spores, damp, dry, stone, pond, distance })
  }

  rows
}

pub view Logbook(journey: Journey) {
  live rows = entries(journey)
  live columns = [
    column("night", "Night"),
    column("stalk_water", "Stalk drops"),
    column("spores", "Spores"),
    column("damp", Ground.damp.label),
    column("dry", Ground.dry.label),
    column("stone", Ground.stone.label),
    column("pond", Ground.pond.label),
    column("distance", "Distance"),
  ]
  live table = data_table.table(@rows, entry => "{entry.night}", @columns)

  <data_table.Table table={@table} label="Night by night" cards={false} class="nights">
    view cell(entry, field) {
      match field {
        "night" => "Night {entry.night}"
        "distance" => if entry.distance is some(distance) {
          {words.meters(distance)}
        } else {
          <span class="none">"None rooted"</span>
        }
        else => "{@table.cell_text(entry, field)}"
      }
    }
  </data_table.Table>
}
