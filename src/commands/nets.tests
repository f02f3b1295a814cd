// What the commands print for a net that sinks or folds.
import server/scenarios { CommandResult }
import ../helpers/rivers { straight_sections }
import ../helpers/surveys { open_survey, place_at }
import ../main { run_follow, run_plan }
import ../river { Reading }

test "an overweighted net sinks to the bed, and drifts more slowly there" with scenarios {
  stdout = """
    Time   First end   Last end  Spread  Bow    Sunk
    21:00  450, 4800  550, 4800    100%  0 m   0.0 m
    21:10  450, 5245  550, 5245    100%  0 m  15.0 m
    21:20  450, 5670  550, 5670    100%  0 m  14.9 m
    21:30  450, 6089  550, 6089    100%  0 m  14.9 m  begin hauling
    21:40  450, 6498  550, 6498    100%  0 m  14.8 m  net out

    Set at Ghat at 2027-02-28 21:00, and begin hauling by 21:30 (longest drift).
    That sweeps 12.9 hectares, or 759,646 cubic metres.

    """
  survey = open_survey.with_value("weight_g", "300")
  expect run_follow(survey, "Ghat", "2027-02-28 21:00") == CommandResult { stdout }
}

test "a net in a sharply sheared current is hauled before it folds" with scenarios {
  stdout = """
    Ghat
    Set               Haul by  Net out  Hectares  Cubic metres  Limit
    2027-02-28 21:00  21:03    21:08         3.6       163,900  folds back on itself

    Best: Set at Ghat at 2027-02-28 21:00, and begin hauling by 21:03 (folds back on itself).
    That sweeps 3.6 hectares, or 163,900 cubic metres.

    """
  readings = [(0.0, 0.1), (400.0, 0.1), (500.0, 2.0), (600.0, 1.0), (1000.0, 1.0)].map(
    ((from_left_m, speed)) => Reading {
      from_left_m,
      depth_m: 20.0,
      ebb_mps: speed,
      flood_mps: speed,
    }
  )
  short = `{"length_m": 10, "depth_m": 6, "floats": 2, "float_lift_g": 500, "weights": 4, "weight_g": 100}`
  survey = open_survey.with_river(straight_sections(banks => banks.section(readings)))
    .with_value("panels", "[{List.filled(20, short).join(", ")}]")
    .with_crew("haul_minutes", "5")
    .with_crew("least_spread_percent", "0")
    .with_places([place_at("Ghat", 400, 1000)])
  expect run_plan(survey) == CommandResult { stdout }
}
