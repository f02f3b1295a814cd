// Surveys as the field worker would write them. A test starts from one of the four constants, and
// varies it with these methods. Each panics if it can't find what it's meant to change.
import json
import ../allowance { Variant }
import ../drift { Place }
import ../hazards { Kind }
import ../river { Section }
import ../survey { Survey }
import ./basics { at }
import ./obstacles { Obstacle }
import ./rivers { straight_sections }

pub data SurveyText { text: Text }

// A straight, deep river with an even current, on which the answers can be worked out by hand.
pub const canal_survey = SurveyText { text: canal_text }

// The same canal with one snag, one place and one time, and with no bearings.
pub const ferry_survey = SurveyText { text: ferry_text }

// The ferry survey's net and tides in 20 m of water, with no snag and one short drift.
pub const open_survey = ferry_survey.with_river(straight_sections(banks => banks.even()))
  .with_value("snags", "[]")
  .with_crew("haul_minutes", "10")
  .with_crew("longest_drift_minutes", "30")
  .with_places([place_at("Ghat", 450, 4800)])
  .starting_at(["2027-02-28 21:00"])

// A river that bends, and whose current varies across it.
pub const meghna_survey = SurveyText { text: meghna_text }

const canal_text: Str = embed "../../test/canal.json"
const ferry_text: Str = embed "../../test/ferry.json"
const meghna_text: Str = embed "../../examples/meghna.json"

pub fn place_at(name: Str, east: Int, north: Int, toward: Int = 90) -> Place {
  Place { name, from: [F64(east), F64(north)], toward: F64(toward) }
}

pub fn SurveyText.read(self) -> Survey { Survey.read(@text) }

// Why the survey is refused, or none if it's accepted.
pub fn SurveyText.mistake(self) -> Text? {
  _ = @read() catch e { return e.message }
  none
}

// Replaces some text wherever it appears.
pub fn SurveyText.replacing(self, written: Str, wanted: Str) -> SurveyText {
  if not @text.contains(written) { panic("the survey doesn't have {written}") }
  SurveyText { text: @text.replace(written, wanted) }
}

// Gives this JSON to every field that has this name.
pub fn SurveyText.with_value(self, field: Str, value: Str) -> SurveyText {
  @changing(field, _ => "{value}")
}

// Puts one more entry at the start of a list.
pub fn SurveyText.with_entry(self, list: Str, entry: Str) -> SurveyText {
  @changing(list, entries => if entries == "[]" { "[{entry}]" } else { "[{entry}, {entries[1..]}" })
}

pub fn SurveyText.with_snag(self, name: Str, east: Int, north: Int, radius_m: Int) -> SurveyText {
  snag = "\{\"name\": \"{name}\", \"at\": [{east}, {north}], \"radius_m\": {radius_m}}"
  @with_entry("snags", snag)
}

// Takes out every snag, lane and sanctuary, and marks this one.
pub fn SurveyText.with_only(self, obstacle: Obstacle) -> SurveyText {
  @with_value("snags", obstacle.json_list(Kind.snag))
    .with_value("lanes", obstacle.json_list(Kind.lane))
    .with_value("sanctuaries", obstacle.json_list(Kind.sanctuary))
}

pub fn SurveyText.with_ban(self, name: Str, first: Str, last: Str) -> SurveyText {
  @with_entry("closed", "\{\"name\": \"{name}\", \"first\": \"{first}\", \"last\": \"{last}\"}")
}

pub fn SurveyText.with_river(self, sections: [Section]) -> SurveyText {
  @with_value("river", json.encode(copy sections))
}

pub fn SurveyText.with_places(self, places: [Place]) -> SurveyText {
  @with_value("places", json.encode(copy places))
}

// Sets one of the crew's figures, whether or not the survey gives it.
pub fn SurveyText.with_crew(self, field: Str, value: Str) -> SurveyText {
  if @text.contains("\"{field}\":") { return @with_value(field, value) }
  @changing("crew", crew => "\{\"{field}\": {value}, {crew[1..]}")
}

pub fn SurveyText.with_allowance(self, fields: Str) -> SurveyText {
  @replacing(`"crew":`, "\"allowance\": \{{fields}}, \"crew\":")
}

// Proposes only these times. With a count, each begins a run of that many starts, a minute apart.
pub fn SurveyText.starting_at(self, times: [Str], count: Int = 1) -> SurveyText {
  runs = times.map(first => {
    if count == 1 { return "\{\"first\": \"{first}\"}" }
    "\{\"first\": \"{first}\", \"last\": \"{at(first).plus(count - 1)}\", \"every_minutes\": 1}"
  })

  @with_value("times", "[{runs.join(", ")}]")
}

// The survey as it would have been written, had the variant been measured. This is the tests' model
// of a variant, so it mustn't call the program's own code for making one.
pub fn SurveyText.rewritten(self, variant: Variant) -> SurveyText {
  var survey = self
  for field in ["ebb_mps", "flood_mps"] {
    survey = survey.changing(field, value => {
      speed = value.to_float() else panic("not a speed")
      "{speed * (1.0 + F64(variant.faster_percent) / 100.0)}"
    })
  }

  survey
    .changing("time", time => "\"{at(time.trim_chars("\"")).plus(variant.later_minutes)}\"")
    .changing("places", written => {
      var places = json.try_decode<List<Place>>(written) else panic("not places")
      for edit place in places {
        (forward_m, angle) = (F64(variant.forward_m), place.toward.to_radians())
        place.from = [
          place.from[0] + forward_m * angle.sin(),
          place.from[1] + forward_m * angle.cos(),
        ]
      }

      json.encode(places)
    })
}

// Changes the JSON of every field that has this name.
fn SurveyText.changing(self, field: Str, change: fn(Str) -> Text) -> SurveyText {
  opening = "\"{field}\":"
  var parts = @text.split_text(opening).map(part => "{part}")
  if parts.size == 1 { panic("the survey has no field named {field}") }
  for edit part in parts[1..] {
    end = end_of_value(part)
    part = " {change(part[..end].trim())}{part[end..]}"
  }

  SurveyText { text: parts.join(opening) }
}

// Where the JSON value that begins this text ends. A bracket in a name would mislead it.
fn end_of_value(text: Str) -> Size {
  var depth = 0
  for index, byte in text.bytes {
    if depth == 0 and byte is ',' | '}' { return index }
    if byte is '[' | '{' { depth += 1 }
    if byte is ']' | '}' { depth -= 1 }
  }

  panic("the value never ends")
}
