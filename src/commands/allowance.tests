// What the commands print for a survey with an allowance.
import server/scenarios { CommandResult }
import ../helpers/surveys { ferry_survey, meghna_survey, place_at }
import ../main { expect_ferry_answers, run_follow, run_plan }

test "a faster current brings the haul forward, but not a closed date" with scenarios {
  stdout = """
    Ghat
    Set               Haul by  Net out  Hectares  Cubic metres  Limit
    2027-02-28 20:00  20:27    20:47        14.8       890,237  snag: Old ferry [faster current]
    2027-02-28 23:20  23:39    23:59         3.0       179,553  closed date: Jatka ban

    Best: Set at Ghat at 2027-02-28 20:00, and begin hauling by 20:27 (snag: Old ferry [faster current]).
    That sweeps 14.8 hectares, or 890,237 cubic metres.
    Allowance: current 10%, tide 0 min, place 0 m.

    """
  survey = ferry_survey.with_ban("Jatka ban", "2027-03-01", "2027-04-30")
    .starting_at(["2027-02-28 20:00", "2027-02-28 23:20"])
    .with_allowance(`"current_percent": 10`)
  expect run_plan(survey) == CommandResult { stdout }
}

test "an early or a late tide may be the limit, and moves the end of the table" with scenarios {
  stdout = """
    Ghat
    Set               Haul by    Net out  Hectares  Cubic metres  Limit
    2027-02-28 18:10  DON'T SET  -               -             -  outside the tide table [late tide]
    2027-02-28 19:00  19:42      20:02        16.3       975,642  snag: Old ferry [early tide]
    2027-02-28 21:00  21:29      21:49        17.2     1,032,006  snag: Old ferry [late tide]

    Best: Set at Ghat at 2027-02-28 21:00, and begin hauling by 21:29 (snag: Old ferry [late tide]).
    That sweeps 17.2 hectares, or 1,032,006 cubic metres.
    Allowance: current 0%, tide 15 min, place 0 m.

    """
  survey = ferry_survey.starting_at(["2027-02-28 18:10", "2027-02-28 19:00", "2027-02-28 21:00"])
    .with_allowance(`"tide_minutes": 15`)
  expect run_plan(survey) == CommandResult { stdout }
}

test "the net is set forward and back along its own bearing" with scenarios {
  stdout = """
    Ghat
    Set               Haul by  Net out  Hectares  Cubic metres  Limit
    2027-02-28 20:00  20:32    20:52        17.7     1,063,736  snag: Old ferry [net forward]

    Middle
    Set               Haul by  Net out  Hectares  Cubic metres  Limit
    2027-02-28 20:00  20:32    20:52        17.7     1,063,736  snag: Old ferry [net back]

    Far side
    Set               Haul by    Net out  Hectares  Cubic metres  Limit
    2027-02-28 20:00  DON'T SET  -               -             -  outside the charted water [net forward]

    Lower
    Set               Haul by  Net out  Hectares  Cubic metres  Limit
    2027-02-28 20:00  20:48    21:08        27.2     1,630,039  snag: Old ferry [net forward]

    Best: Set at Lower at 2027-02-28 20:00, and begin hauling by 20:48 (snag: Old ferry [net forward]).
    That sweeps 27.2 hectares, or 1,630,039 cubic metres.
    Allowance: current 0%, tide 0 min, place 40 m.

    """
  places = [
    place_at("Ghat", 40, 5000),
    place_at("Middle", 260, 5000),
    place_at("Far side", 880, 5000),
    place_at("Lower", 360, 4000, 270),
  ]

  survey = ferry_survey.with_places(places).with_allowance(`"place_m": 40`)
  expect run_plan(survey) == CommandResult { stdout }
}

test "the example's river is planned with all three allowances" with scenarios {
  set_time_limit(120s)
  stdout = """
    North ghat
    Set               Haul by  Net out  Hectares  Cubic metres  Limit
    2027-02-28 09:00  10:57    11:22        58.3     3,612,552  snag: Sunken launch [faster current, early tide]
    2027-02-28 13:00  13:48    14:13        67.4     4,177,456  snag: Sunken launch [faster current, late tide]
    2027-02-28 21:00  23:30    23:55        66.6     4,129,182  longest drift
    2027-02-28 23:00  23:34    23:59        30.8     1,909,202  closed date: Jatka ban

    Best: Set at North ghat at 2027-02-28 13:00, and begin hauling by 13:48 (snag: Sunken launch [faster current, late tide]).
    That sweeps 67.4 hectares, or 4,177,456 cubic metres.
    Allowance: current 10%, tide 15 min, place 20 m.

    """
  survey = meghna_survey.with_places([place_at("North ghat", 850, 8500, 270)])
    .starting_at(["2027-02-28 09:00", "2027-02-28 13:00", "2027-02-28 21:00", "2027-02-28 23:00"])
    .with_allowance(`"current_percent": 10, "tide_minutes": 15, "place_m": 20`)
  expect run_plan(survey) == CommandResult { stdout }
}

test "an allowance of nothing changes nothing" with scenarios {
  allowance = each("", `"current_percent": 0, "tide_minutes": 0, "place_m": 0`)
  expect_ferry_answers(ferry_survey.with_allowance(allowance))
}

test "plan exits with 1 if the allowance leaves nothing to recommend" with scenarios {
  stdout = """
    Ghat
    Set               Haul by    Net out  Hectares  Cubic metres  Limit
    2027-02-28 20:00  DON'T SET  -               -             -  outside the charted water [net back]

    None of these drifts can be recommended.
    Allowance: current 50%, tide 120 min, place 500 m.

    """
  allowance = `"current_percent": 50, "tide_minutes": 120, "place_m": 500`
  survey = ferry_survey.with_allowance(allowance)
  expect run_plan(survey) == CommandResult { exit_code: 1, stdout }
}

test "an allowance that's out of range, a fraction or misspelled is a mistake" with scenarios {
  (field, most) = each(("current_percent", 50), ("tide_minutes", 120), ("place_m", 500))
  entry = each("\"{field}\": {most + 1}", "\"{field}\": -1", "\"{field}\": 2.5", "\"{field}s\": 1")
  survey = ferry_survey.with_allowance(entry)
  for result in [run_plan(survey), run_follow(survey, "Ghat", "2027-02-28 20:00")] {
    expect result.exit_code == 2 and result.stdout == "" and result.stderr.contains(field)
  }
}

test "follow marks the new haul on the net as surveyed, and lists the variants" with scenarios {
  stdout = """
    Time   First end   Last end  Spread  Bow   Sunk
    20:00  150, 5000  250, 5000    100%  0 m  0.0 m
    20:10  150, 5532  250, 5532    100%  0 m  0.0 m
    20:20  150, 6085  250, 6085    100%  0 m  0.0 m
    20:26  150, 6426  250, 6426    100%  0 m  0.0 m  begin hauling
    20:30  150, 6657  250, 6657    100%  0 m  0.0 m
    20:40  150, 7242  250, 7242    100%  0 m  0.0 m
    20:46  150, 7598  250, 7598    100%  0 m  0.0 m  net out

    Variant                     Haul by  Limit
    as surveyed                 20:32    snag: Old ferry
    faster current              20:27    snag: Old ferry
    slower current              20:37    snag: Old ferry
    early tide                  20:30    snag: Old ferry
    late tide                   20:34    snag: Old ferry
    faster current, early tide  20:26    snag: Old ferry
    faster current, late tide   20:29    snag: Old ferry
    slower current, early tide  20:36    snag: Old ferry
    slower current, late tide   20:40    snag: Old ferry

    Set at Ghat at 2027-02-28 20:00, and begin hauling by 20:26 (snag: Old ferry [faster current, early tide]).
    That sweeps 14.3 hectares, or 855,794 cubic metres.
    Allowance: current 10%, tide 15 min, place 0 m.

    """
  allowance = `"current_percent": 10, "tide_minutes": 15`
  survey = ferry_survey.with_allowance(allowance)
  expect run_follow(survey, "Ghat", "2027-02-28 20:00") == CommandResult { stdout }
}

test "follow refuses a drift that one variant can't set" with scenarios {
  stdout = """
    Time   First end   Last end  Spread  Bow   Sunk
    18:10  150, 5000  250, 5000    100%  0 m  0.0 m
    18:20  150, 5078  250, 5078    100%  0 m  0.0 m
    18:30  150, 5208  250, 5208    100%  0 m  0.0 m

    Variant      Haul by    Limit
    as surveyed  19:31      snag: Old ferry
    early tide   19:18      snag: Old ferry
    late tide    DON'T SET  outside the tide table

    Don't set at Ghat at 2027-02-28 18:10 (outside the tide table [late tide]).
    Allowance: current 0%, tide 15 min, place 0 m.

    """
  survey = ferry_survey.with_allowance(`"tide_minutes": 15`)
  expect run_follow(survey, "Ghat", "2027-02-28 18:10") == CommandResult { exit_code: 1, stdout }
}

test "follow lists the variants of a net that can't be set as surveyed" with scenarios {
  stdout = """
    Variant      Haul by    Limit
    as surveyed  DON'T SET  outside the tide table
    early tide   19:03      snag: Old ferry
    late tide    DON'T SET  outside the tide table

    Don't set at Ghat at 2027-02-28 17:55 (outside the tide table).
    Allowance: current 0%, tide 30 min, place 0 m.

    """
  survey = ferry_survey.with_allowance(`"tide_minutes": 30`)
  expect run_follow(survey, "Ghat", "2027-02-28 17:55") == CommandResult { exit_code: 1, stdout }
}

test "a variant's haul has its date after midnight, and its limit sends no codes" with scenarios {
  survey = ferry_survey
    .replacing("Old ferry", `Old\u001bferry`)
    .replacing("[200, 8000]", "[280, 5000]")
    .with_allowance(`"place_m": 20`)
    .replacing("[150,", "[130,")
  stdout = run_follow(survey, "Ghat", "2027-02-28 23:00").stdout
  expect stdout.ends_with("""

    Variant      Haul by           Limit
    as surveyed  2027-03-01 01:00  longest drift
    net forward  DON'T SET         snag: Old\u{fffd}ferry
    net back     2027-03-01 01:00  longest drift

    Don't set at Ghat at 2027-02-28 23:00 (snag: Old\u{fffd}ferry [net forward]).
    Allowance: current 0%, tide 0 min, place 20 m.

    """)
}
