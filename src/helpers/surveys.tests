// Surveys for tests, as the field worker would write them.
import ../allowance { Variant }
import ./basics { at }

// A straight, deep river with an even current, on which the answers can be worked out by hand.
pub const canal_survey: Str = embed "../../test/canal.json"

// A river that bends, and whose current varies across it.
pub const meghna_survey: Str = embed "../../examples/meghna.json"

// The same canal with one snag, one place and one time, and with no bearings.
pub const ferry_survey: Str = embed "../../test/ferry.json"

// The survey with one more entry at the start of one of its lists.
pub fn with_entry(survey: Str, list: Str, entry: Str) -> Text {
  opening = "\"{list}\": ["
  (before, some(after)) = survey.cut_text(opening) else panic("the survey has that list")
  comma = if after.starts_with("]") { "" } else { ", " }
  "{before}{opening}{entry}{comma}{after}"
}

// The example or the ferry survey as it would have been written, had the variant been measured.
pub fn rewritten(survey: Str, variant: Variant) -> Text {
  var text = "{survey}"
  for field in [`"ebb_mps": `, `"flood_mps": `] {
    text = with_values(text, field, ascii_set(",}"), value => {
      "{number(value) * (1.0 + F64(variant.faster_percent) / 100.0)}"
    })
  }

  text = with_values(
    text,
    `"time": "`,
    ascii_set("\""),
    time => "{at(time).plus(variant.later_minutes)}",
  )
  with_values(text, `"from": [`, ascii_set("}"), place => {
    [east, north, toward] = place.replace(`], "toward":`, ",")
        .split(',')
        .map(part => number(part))[..]
      else panic("a place has a position and a bearing")
    (forward_m, angle) = (F64(variant.forward_m), toward.to_radians())
    "{east + forward_m * angle.sin()}, {north + forward_m * angle.cos()}], \"toward\": {toward}"
  })
}

// Replaces what follows each `opening`, as far as one of the `ends`.
fn with_values(text: Str, opening: Str, ends: AsciiSet, change: fn(Str) -> Text) -> Text {
  var parts = text.split_text(opening).map(part => "{part}")
  for edit part in parts[1..] {
    end = part.find_in(ends) else panic("a value ends")
    part = change(part[..end]) + part[end..]
  }

  parts.join(opening)
}

fn number(text: Str) -> F64 { text.trim().to_float() else panic("not a number") }

// The survey with an allowance that has these fields.
pub fn with_allowance(survey: Str, fields: Str) -> Text {
  survey.replace(`"crew":`, "\"allowance\": \{{fields}}, \"crew\":")
}

// The survey with this value for `pay_out_minutes`.
pub fn with_pay_out(survey: Str, value: Str) -> Text {
  survey.replace(`"haul_minutes":`, "\"pay_out_minutes\": {value}, \"haul_minutes\":")
}

// The survey with these entries in place of those that one of its lists has.
pub fn with_list(survey: Str, list: Str, entries: [Text]) -> Text {
  opening = "\"{list}\": ["
  (before, some(after)) = survey.cut_text(opening) else panic("the survey has that list")
  var depth = 1, end = 0
  while depth > 0 {
    if after[end] == '[' { depth += 1 }
    if after[end] == ']' { depth -= 1 }
    end += 1
  }

  "{before}{opening}{entries.join(", ")}]{after[end..]}"
}

// A section's text, from [left east, left north, right east, right north]. It's 20 m deep from bank
// to bank, and its ebb and its flood run at 1 m/s.
pub fn even_section(banks: [Int; 4]) -> Text {
  (east, north) = (banks[2] - banks[0], banks[3] - banks[1])
  section_with(banks, [(0, 20), ((east * east + north * north).isqrt(), 20)])
}

// The same, but with these depths at these distances from its left bank.
pub fn section_with(banks: [Int; 4], depths: [(Int, Int)]) -> Text {
  readings = depths.map(((from_left_m, depth_m)) => {
    "\{\"from_left_m\": {from_left_m}, \"depth_m\": {depth_m}, \"ebb_mps\": 1, \"flood_mps\": 1}"
  })

  "\{\"left\": [{banks[0]}, {banks[1]}], \"right\": [{banks[2]}, {banks[3]}], "
    + "\"readings\": [{readings.join(", ")}]}"
}

pub fn place_text(name: Str, east: Int, north: Int, toward: Int = 90) -> Text {
  "\{\"name\": \"{name}\", \"from\": [{east}, {north}], \"toward\": {toward}}"
}

// The ferry survey's net and tides on another river, with no snag and one start at 21:00.
pub fn survey_of(sections: [Text], places: [Text], haul_minutes: Int, drift_minutes: Int) -> Text {
  with_list(with_list(with_list(ferry_survey, "river", sections), "places", places), "snags", [])
    .replace(`"haul_minutes": 20`, "\"haul_minutes\": {haul_minutes}")
    .replace(`"longest_drift_minutes": 120`, "\"longest_drift_minutes\": {drift_minutes}")
    .replace("2027-02-28 20:00", "2027-02-28 21:00")
}
