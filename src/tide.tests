import ./helpers { at, is_close }

fn table_of(turns: [(Str, Height)], lag: Lag = 0) -> TideTable {
  TideTable {
    measured_range_m: 2.0,
    current_lag_minutes: lag,
    turns: turns.map(((time, height_m)) => Turn { time: at("2027-01-{time}"), height_m }),
  }
}

fn tide_at(tides: TideTable, time: Str) -> Tide? { tides.at(at("2027-01-{time}"), 0.0) }

fn is_tide(found: Tide?, height_m: F64, ebb: F64) -> Bool {
  found is some(tide) and is_close(tide.height_m, height_m) and is_close(tide.ebb, ebb)
}

test "the current is hardest at half tide, and stronger on a bigger tide" {
  tides = table_of([("09 00:00", 3.0), ("09 06:00", 1.0), ("09 12:00", 4.0)])
  tides.validate()
  expect is_tide(tide_at(tides, "09 00:00"), 3.0, 0.0)
  expect is_tide(tide_at(tides, "09 03:00"), 2.0, 1.0)
  expect is_tide(tide_at(tides, "09 06:00"), 1.0, 0.0)
  expect is_tide(tide_at(tides, "09 09:00"), 2.5, -1.5)
}

test "a lag delays the current and not the height" {
  tides = table_of([("09 00:00", 3.0), ("09 06:00", 1.0), ("09 12:00", 3.0)], 60)
  expect is_tide(tide_at(tides, "09 04:00"), 1.5, 1.0)
  expect is_tide(tide_at(tides, "09 06:00"), 1.0, 0.5)
  expect tide_at(tides, "09 00:59") is none
}

test "nothing is known before the table, after it or in a gap" {
  tides = table_of([("09 00:00", 3.0), ("09 06:00", 1.0), ("10 07:00", 0.5), ("10 13:00", 3.0)])
  tides.validate()
  expect tide_at(tides, each("08 23:59", "09 06:01", "10 06:59", "10 13:01")) is none
  expect tide_at(tides, "10 07:00") is not none
  expect tide_at(table_of([]), "09 00:00") is none
}

test "turns have to be in order, and to alternate" {
  expect table_of([("09 06:00", 3.0), (each("09 06:00", "09 05:00"), 1.0)])
    .validate() fails Mistake { .. }
  expect table_of([("09 00:00", 3.0), ("09 06:00", 2.0), ("09 12:00", each(1.0, 2.0))])
    .validate() fails Mistake { message: "high and low water don't alternate at 2027-01-09 12:00" }
}

test "a tide may take 14 hours to turn, and no longer" {
  expect tide_at(table_of([("09 00:00", 3.0), ("09 14:00", 1.0)]), "09 07:00") is not none
  expect tide_at(table_of([("09 00:00", 3.0), ("09 14:01", 1.0)]), "09 07:00") is none
}

test "a table that leaves out a low water is a mistake, even next to its end" {
  turns: List<(Str, Height)> = [("09 08:50", 2.3), ("09 21:15", 2.4)]
  expect table_of(turns + [each(("10 04:00", 0.8), ("10 09:40", 2.3))]).validate() fails Mistake {
    message: "a high or low water is missing between 2027-01-09 08:50 and 2027-01-09 21:15",
  }
}
