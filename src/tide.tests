import ./helpers/basics { at, is_close }

fn table_of(turns: [(Str, Height)], lag: Lag = 0) -> TideTable {
  TideTable {
    measured_range_m: 2.0,
    current_lag_minutes: lag,
    turns: turns.map(((time, height_m)) => Turn { time: at("2027-01-{time}"), height_m }),
  }
}

fn tide_at(tides: TideTable, time: Str) -> Tide? { tides.at(at("2027-01-{time}"), 0.0) }

fn is_tide(found: Tide?, height_m: F64, ebb: F64) -> Bool {
  found is some(tide) and is_close(tide.height_m, height_m) and is_close(tide.ebb, ebb)
}

test "the current is hardest at half tide, and stronger on a bigger tide" {
  tides = table_of([("09 00:00", 3.0), ("09 06:00", 1.0), ("09 12:00", 4.0)])
  tides.validate()
  expect is_tide(tide_at(tides, "09 00:00"), 3.0, 0.0)
  expect is_tide(tide_at(tides, "09 03:00"), 2.0, 1.0)
  expect is_tide(tide_at(tides, "09 06:00"), 1.0, 0.0)
  expect is_tide(tide_at(tides, "09 09:00"), 2.5, -1.5)
}

test "a lag delays the current and not the height" {
  tides = table_of([("09 00:00", 3.0), ("09 06:00", 1.0), ("09 12:00", 3.0)], 60)
  expect is_tide(tide_at(tides, "09 04:00"), 1.5, 1.0)
  expect is_tide(tide_at(tides, "09 06:00"), 1.0, 0.5)
  expect tide_at(tides, "09 00:59") is none
}

test "nothing is known before the table, after it or in a gap" {
  tides = table_of([("09 00:00", 3.0), ("09 06:00", 1.0), ("10 07:00", 0.5), ("10 13:00", 3.0)])
  tides.validate()
  expect tide_at(tides, each("08 23:59", "09 06:01", "10 06:59", "10 13:01")) is none
  expect tide_at(tides, "10 07:00") is not none
  expect tide_at(table_of([]), "09 00:00") is none
}

test "turns have to be in order, and to alternate" {
  expect table_of([("09 06:00", 3.0), (each("09 06:00", "09 05:00"), 1.0)])
    .validate() fails Mistake { .. }
  expect table_of([("09 00:00", 3.0), ("09 06:00", 2.0), ("09 12:00", each(1.0, 2.0))])
    .validate() fails Mistake { message: "high and low water don't alternate at 2027-01-09 12:00" }
}

test "a tide may take 10 hours to turn, and no longer" {
  expect tide_at(table_of([("09 00:00", 3.0), ("09 10:00", 1.0)]), "09 07:00") is not none
  expect tide_at(table_of([("09 00:00", 3.0), ("09 10:01", 1.0)]), "09 07:00") is none
}

test "turns that are over 10 hours apart are a mistake, and over 14 a gap" {
  slip = table_of([("09 00:00", 3.0), (each("09 10:01", "09 14:00"), 1.0)])
  expect slip.validate() fails Mistake { .. }
  table_of([("09 00:00", 3.0), (each("09 10:00", "09 14:01"), 1.0)]).validate()
}

test "a table that leaves out a low water is a mistake, even next to its end" {
  turns: List<(Str, Height)> = [("09 08:50", 2.3), ("09 21:15", 2.4)]
  expect table_of(turns + [each(("10 04:00", 0.8), ("10 09:40", 2.3))]).validate() fails Mistake {
    message: "a high or low water is missing between 2027-01-09 08:50 and 2027-01-09 21:15",
  }
}

type Rise = Int where 3 * 60 + 30 <= it <= 7 * 60
type Cycle = Int where 11 * 60 <= it <= 13 * 60 + 30

test "whichever turns are left out, a table gives the true tide or none" (
  rise: Rise,
  cycle: Cycle,
  lag: Lag,
  entries: [(u8, Bool); 6],
) {
  start = at("2027-01-09 00:00")
  var whole = table_of([], lag), entered = table_of([], lag)
  for i, (extra, is_entered) in entries {
    turn = Turn {
      time: start.plus(i / 2 * cycle + i % 2 * rise),
      height_m: F64(i % 2) * 2.0 + F64(extra) / 255.0,
    }

    whole.turns.push(turn)
    if is_entered { entered.turns.push(turn) }
  }

  whole.validate()
  for minute in max(lag, 0)..2 * cycle + rise + min(lag, 0) by 20 {
    true_tide = whole.at(start, F64(minute))
    expect true_tide is not none
    if entered.at(start, F64(minute)) is some(tide) { expect tide == true_tide }
  }
}
