import ./helpers/basics { at }
import ./helpers/surveys { canal_survey, ferry_survey }
import ./shapes { Point }

fn mistake_with(right: Str, wrong: Str) -> Text {
  canal_survey.replacing(right, wrong).mistake() else "no mistake"
}

test "a survey gives its hazards in decimetres, and its starts in order" {
  survey = canal_survey.read()
  expect survey.hazards.marked.map(hazard => hazard.kind) == [:snag, :lane, :sanctuary]
  expect survey.hazards.marked[0].shape == :disc(Point { x: 2000, y: 80_000 }, 150)
  expect survey.hazards.clearance == 251
  expect survey.starts
    == ["2027-02-28 18:00", "2027-02-28 20:30", "2027-02-28 23:00", "2027-03-01 00:30"].map(
      text => at(text)
    )
}

test "a list of hazards or closed dates can't be misspelled or left out" {
  name = each("snags", "lanes", "sanctuaries", "closed")
  expect mistake_with("\"{name}\"", "\"{name}x\"").contains("{name}x")
  without = canal_survey.text.lines().filter(line => not line.contains("\"{name}\"")).join("\n")
  expect Survey.read(without) fails Mistake { .. }
}

test "a value that's out of range is named, with its line" {
  expect mistake_with(`"radius_m": 15`, `"radius_m": -1`)
    == `line 10: "snags[0].radius_m": must be from 0 to 10000`
  expect mistake_with("[200, 8000]", "[200, 8e9]")
    == `line 10: "snags[0].at[1]": must be from -10000000 to 10000000`
  expect mistake_with("2027-04-30", "2027-02-01")
    == `line 13: "closed[0]": has its last date before its first`
  expect mistake_with("2027-03-01 06:00", "2027-03-01 6am")
    == `line 17: "tides.turns[2].time": must be a date and a time, such as 2027-01-09 05:40`
}

test "an outline has to enclose an area, and may repeat its first corner" {
  expect mistake_with("[0, 12000]", "[0, 10000]")
    == "the outline of the sanctuary Nursery needs at least three corners"
  expect mistake_with("[800, 0], [900, 0]", "[900, 0], [800, 0]").contains("Main crosses itself")
  expect mistake_with("[0, 12000]", each("[300, 10000]", "[900, 10000]"))
    .contains("Nursery crosses itself")
  expect mistake_with("[0, 12000]", "[0, 12000], [0, 10000]") == "no mistake"
}

test "places need their own names, and times need tides" {
  expect mistake_with("Middle", "Ghat") == "two places are named Ghat"
  expect mistake_with(`"last": "2027-03-01`, `"last": "2072-03-01`)
    == "the tide table doesn't reach 2072-03-01 00:30"
  expect mistake_with(`"last": "2027-03-01`, `"last": "2027-02-01`)
    == "the times from 2027-02-28 18:00 end before they begin"
}

test "a list of hazards or closed dates can't be null, or be replaced by a second one" {
  name = each("snags", "lanes", "sanctuaries", "closed")
  line = canal_survey.text.lines().first_where(line => line.contains("\"{name}\""))
    else panic("the canal has each list")
  expect mistake_with(line, "\"{name}\": null,").contains(name)
  expect mistake_with(line, "{line} \"{name}\": [],").contains(name)
}

test "the crew's figures are read, and one that's misspelled doesn't become its default" {
  crew = `"haul_minutes": 20, "longest_drift_minutes": 120`
  written =
    canal_survey.replacing(crew, crew + `, "least_spread_percent": 75, "clearance_m": 40.01`).read()
  expect written.fishery.practice
    == Practice { haul_minutes: 20, longest_drift_minutes: 120, least_spread_percent: 75 }
  expect written.hazards.clearance == 402
  expect canal_survey.replacing(crew, `"haul_minutes": 9`).read().fishery.practice
    == Practice { haul_minutes: 9, longest_drift_minutes: 180, least_spread_percent: 60 }
  expect mistake_with(crew, crew + `, "clearance": 90`).contains("clearance")
}

test "a survey that's cut short is a mistake" {
  size = each(0, 700, canal_survey.text.size - 2)
  expect Survey.read(canal_survey.text.first_bytes(size)) fails Mistake { .. }
}

type Offset = Int where 0 <= it <= 360

test "every proposed time is tried once, in order" (runs: [(Offset, Offset, Minutes); 3]) {
  survey = canal_survey.read()
  earliest = at("2027-02-28 18:00")
  times = runs.map(((first, length, every_minutes)) => Times {
    first: earliest.plus(first),
    last: earliest.plus(first + length),
    every_minutes,
  })

  var expected = List<LocalTime>()
  for minute in 0..=720 {
    if runs.any(
      ((first, length, gap)) => first <= minute <= first + length and (minute - first) % gap == 0
    ) {
      expected.push(earliest.plus(minute))
    }
  }

  expect starts_of(times, survey.fishery.tides) == expected
}

test "a survey's tide table is checked" {
  expect mistake_with(`"height_m": 0`, `"height_m": 2`)
    == "high and low water don't alternate at 2027-03-01 00:00"
}

test "an unknown field's line is given once" {
  expect mistake_with(`"radius_m"`, `"radius"`)
    == `"snags[0]": line 10: radius isn't allowed here. Did you mean radius_m?`
  expect mistake_with(`"snags":`, "\"snagz\":\n")
    == "line 10: snagz isn't allowed here. Did you mean snags?"
}

test "whichever field is misspelled, the message gives its line and no other" {
  lines = canal_survey.text.lines()
  for index, line in lines {
    parts = line.split_text(`":`).list()
    for field in 1..parts.size {
      var edited = lines.map(other => "{other}")
      edited[index] = parts[..field].join(`":`) + `x":` + parts[field..].join(`":`)
      message = mistake_with(canal_survey.text, edited.join("\n"))
      expect message.contains("line {index + 1}: ")
      expect message.words().filter(word => word == "line").size == 1
    }
  }
}

type Year = Int where 3 <= it <= 9997
type YearsOn = Int where -2 <= it <= 1
type Periods = List<(YearsOn, Day)> where it.size <= 4

table Day   | text: Str {
  first_day | "01-01"
  midsummer | "06-30"
  last_day  | "12-31"
}

// The tides run from one year into the next, and the times may be on either side of midnight.
test "closed dates are a mistake just when they end in a year before the net is first wet" (
  year: Year,
  offsets: [Offset; 2],
  periods: Periods,
  drawn_pay_out: PayOutMinutes,
) {
  // The last two begin just at midnight and just before it, if they can.
  after_midnight = min(offsets[0], offsets[1]) - 180
  pay_out = each(0, drawn_pay_out, after_midnight.clamp(0, 120), (after_midnight + 1).clamp(0, 120))
  eve = "{year.zero_pad(4)}-12-31"
  times = offsets.map(offset => "{at("{eve} 21:00").plus(offset)}")
  var survey = ferry_survey.with_crew("pay_out_minutes", "{pay_out}")
    .replacing("2027-02-28", eve)
    .replacing("2027-03-01", "{(year + 1).zero_pad(4)}-01-01")
    .starting_at(times.map(time => time[..]))
  earliest_year = if offsets.all(offset => offset - pay_out >= 180) { year + 1 } else { year }

  var mistakes = List<Text>()
  for i, (years_on, day) in periods {
    last = "{(year + years_on).zero_pad(4)}-{day.text}"
    survey = survey.with_ban("Ban {i}", "{(year - 3).zero_pad(4)}-01-01", last)
    if year + years_on < earliest_year {
      mistakes.push("the closed dates of Ban {i} ended in {year + years_on}")
    }
  }

  if survey.mistake() is some(message) {
    expect mistakes.has(message)
    return
  }

  expect mistakes.is_empty()
}
