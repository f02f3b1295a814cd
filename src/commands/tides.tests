// What the commands make of a tide table with a lag, a gap or a missing turn.
import server/scenarios { CommandResult }
import ../helpers/surveys { open_survey }
import ../main { expect_mistake, run_plan }

test "a start isn't recommended before the lagging current is known, or in a gap" with scenarios {
  stdout = """
    Ghat
    Set               Haul by    Net out  Hectares  Cubic metres  Limit
    2027-02-28 18:30  DON'T SET  -               -             -  outside the tide table
    2027-02-28 21:00  21:30      21:40        16.2       973,028  longest drift
    2027-03-01 12:00  DON'T SET  -               -             -  outside the tide table

    Best: Set at Ghat at 2027-02-28 21:00, and begin hauling by 21:30 (longest drift).
    That sweeps 16.2 hectares, or 973,028 cubic metres.

    """
  tides = """
    \{"measured_range_m": 2, "current_lag_minutes": 60, "turns": [
      \{"time": "2027-02-28 18:00", "height_m": 2},
      \{"time": "2027-03-01 00:00", "height_m": 0},
      \{"time": "2027-03-01 06:00", "height_m": 2},
      \{"time": "2027-03-02 01:00", "height_m": 0},
      \{"time": "2027-03-02 07:00", "height_m": 2}]}
    """
  survey = open_survey.with_value("tides", tides)
    .starting_at(["2027-02-28 18:30", "2027-02-28 21:00", "2027-03-01 12:00"])
  expect run_plan(survey) == CommandResult { stdout }
}

test "two high waters with no low water between them are a mistake" with scenarios {
  survey = open_survey.replacing(`{"time": "2027-03-01 00:00", "height_m": 0},`, "")
  message = "a high or low water is missing between 2027-02-28 18:00 and 2027-03-01 06:00"
  expect_mistake(survey, "Ghat", "2027-02-28 21:00", message)
}
