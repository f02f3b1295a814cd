// Values that the tests of several modules build.
import time
import ./allowance { Variant }
import ./calendar { Closure, LocalTime }
import ./drift { Fishery, Place, Practice }
import ./hazards { Frame, Hazard, Track }
import ./rig { Design, Grams, Metres, Panel, Rig }
import ./river { Depth, Reading, River, Section, Speed, Vector }
import ./shapes { Point }
import ./tide { TideTable, Turn }

pub fn at(text: Str) -> LocalTime { LocalTime.read(text) else panic("not a time") }

pub fn closure(name: Str, first: Str, last: Str) -> Closure {
  Closure {
    name,
    first: time.Date.parse(first) else panic("not a date"),
    last: time.Date.parse(last) else panic("not a date"),
  }
}

// A net of two links that lies from y = 0 to y = 200, and moves east from x = 0 by 100 a step.
pub fn eastward(steps: Size) -> Track {
  var frames = List<Frame>()
  for step in 0..=steps {
    frames.push([0, 100, 200].map(y => Point { x: step * 100, y }))
  }

  Track { frames }
}

pub fn snag(name: Str, x: Int, y: Int) -> Hazard {
  Hazard { kind: :snag, name, shape: :disc(Point { x, y }, 1) }
}

pub fn is_close(value: F64, expected: F64, tolerance: F64 = 1e-6) -> Bool {
  (value - expected).abs() <= tolerance
}

pub fn distance_to_link(point: Vector, from: Vector, to: Vector) -> F64 {
  if from == to { return (from - point).length() }
  span = to - from
  share = ((point - from).dot(span) / span.length_squared()).clamp(0.0, 1.0)
  (from + span * share - point).length()
}

// A panel that's 6 m deep. Its floats can hold up 5 kg, so it sinks if each weight is over 250 g.
pub fn panel(length_m: Metres, weight_g: Grams = 100.0) -> Panel {
  Panel { length_m, depth_m: 6.0, floats: 10, float_lift_g: 500.0, weights: 20, weight_g }
}

pub fn rig_of(panels: [Panel]) -> Rig { Rig.new(Design { mesh_mm: 100.0, twine_mm: 0.5, panels }) }

// A river that runs 20 km north to the sea and is 1000 m wide. Its ebb and its flood have these
// speeds at even spaces from bank to bank.
pub fn canal(depth_m: Depth, speeds: [Speed]) -> River {
  var readings = List<Reading>()
  for i, speed in speeds {
    from_left_m = 1000.0 * F64(i) / F64(speeds.size - 1)
    readings.push(Reading { from_left_m, depth_m, ebb_mps: speed, flood_mps: speed })
  }

  River.new([
    Section { left: [0.0, 0.0], right: [1000.0, 0.0], readings },
    Section { left: [0.0, 20_000.0], right: [1000.0, 20_000.0], readings },
  ])
}

// A net of 200 m, for drifts of up to two hours. The tide ebbs from 18:00 until midnight on
// 2027-01-09, and then floods until 06:00, where the table ends.
pub fn fishery_on(river: River) -> Fishery {
  turns: List<Turn> = [
    Turn { time: at("2027-01-09 18:00"), height_m: 2.0 },
    Turn { time: at("2027-01-10 00:00"), height_m: 0.0 },
    Turn { time: at("2027-01-10 06:00"), height_m: 2.0 },
  ]

  Fishery {
    river,
    tides: TideTable { measured_range_m: 2.0, turns },
    rig: rig_of(List.filled(4, panel(50.0))),
    practice: Practice { haul_minutes: 20, longest_drift_minutes: 120, least_spread_percent: 60 },
  }
}

pub const midstream = Place { name: "midstream", from: [400.0, 5000.0], toward: 90.0 }

// A straight, deep river with an even current, on which the answers can be worked out by hand.
pub const canal_survey: Str = embed "../test/canal.json"

// A river that bends, and whose current varies across it.
pub const meghna_survey: Str = embed "../examples/meghna.json"

// The same canal with one snag, one place and one time, and with no bearings.
pub const ferry_survey: Str = embed "../test/ferry.json"

// The survey with one more entry at the start of one of its lists.
pub fn with_entry(survey: Str, list: Str, entry: Str) -> Text {
  opening = "\"{list}\": ["
  (before, some(after)) = survey.cut_text(opening) else panic("the survey has that list")
  comma = if after.starts_with("]") { "" } else { ", " }
  "{before}{opening}{entry}{comma}{after}"
}

// The example or the ferry survey as it would have been written, had the variant been measured.
pub fn rewritten(survey: Str, variant: Variant) -> Text {
  var text = "{survey}"
  for field in [`"ebb_mps": `, `"flood_mps": `] {
    text = with_values(text, field, ascii_set(",}"), value => {
      "{number(value) * (1.0 + F64(variant.faster_percent) / 100.0)}"
    })
  }

  text = with_values(
    text,
    `"time": "`,
    ascii_set("\""),
    time => "{at(time).plus(variant.later_minutes)}",
  )
  with_values(text, `"from": [`, ascii_set("}"), place => {
    [east, north, toward] = place.replace(`], "toward":`, ",")
        .split(',')
        .map(part => number(part))[..]
      else panic("a place has a position and a bearing")
    (forward_m, angle) = (F64(variant.forward_m), toward.to_radians())
    "{east + forward_m * angle.sin()}, {north + forward_m * angle.cos()}], \"toward\": {toward}"
  })
}

// Replaces what follows each `opening`, as far as one of the `ends`.
fn with_values(text: Str, opening: Str, ends: AsciiSet, change: fn(Str) -> Text) -> Text {
  var parts = text.split_text(opening).map(part => "{part}")
  for edit part in parts[1..] {
    end = part.find_in(ends) else panic("a value ends")
    part = change(part[..end]) + part[end..]
  }

  parts.join(opening)
}

fn number(text: Str) -> F64 { text.trim().to_float() else panic("not a number") }

// The survey with an allowance that has these fields.
pub fn with_allowance(survey: Str, fields: Str) -> Text {
  survey.replace(`"crew":`, "\"allowance\": \{{fields}}, \"crew\":")
}

// The survey with this value for `pay_out_minutes`.
pub fn with_pay_out(survey: Str, value: Str) -> Text {
  survey.replace(`"haul_minutes":`, "\"pay_out_minutes\": {value}, \"haul_minutes\":")
}

// The survey with these entries in place of those that one of its lists has.
pub fn with_list(survey: Str, list: Str, entries: [Text]) -> Text {
  opening = "\"{list}\": ["
  (before, some(after)) = survey.cut_text(opening) else panic("the survey has that list")
  var depth = 1, end = 0
  while depth > 0 {
    if after[end] == '[' { depth += 1 }
    if after[end] == ']' { depth -= 1 }
    end += 1
  }

  "{before}{opening}{entries.join(", ")}]{after[end..]}"
}

// A section's text, from [left east, left north, right east, right north]. It's 20 m deep from bank
// to bank, and its ebb and its flood run at 1 m/s.
pub fn even_section(banks: [Int; 4]) -> Text {
  (east, north) = (banks[2] - banks[0], banks[3] - banks[1])
  section_with(banks, [(0, 20), ((east * east + north * north).isqrt(), 20)])
}

// The same, but with these depths at these distances from its left bank.
pub fn section_with(banks: [Int; 4], depths: [(Int, Int)]) -> Text {
  readings = depths.map(((from_left_m, depth_m)) => {
    "\{\"from_left_m\": {from_left_m}, \"depth_m\": {depth_m}, \"ebb_mps\": 1, \"flood_mps\": 1}"
  })

  "\{\"left\": [{banks[0]}, {banks[1]}], \"right\": [{banks[2]}, {banks[3]}], "
    + "\"readings\": [{readings.join(", ")}]}"
}

pub fn place_text(name: Str, east: Int, north: Int, toward: Int = 90) -> Text {
  "\{\"name\": \"{name}\", \"from\": [{east}, {north}], \"toward\": {toward}}"
}

// The ferry survey's net and tides on another river, with no snag and one start at 21:00.
pub fn survey_of(sections: [Text], places: [Text], haul_minutes: Int, drift_minutes: Int) -> Text {
  with_list(with_list(with_list(ferry_survey, "river", sections), "places", places), "snags", [])
    .replace(`"haul_minutes": 20`, "\"haul_minutes\": {haul_minutes}")
    .replace(`"longest_drift_minutes": 120`, "\"longest_drift_minutes\": {drift_minutes}")
    .replace("2027-02-28 20:00", "2027-02-28 21:00")
}
