// What the commands print for a crew that takes time to pay out.
import server/scenarios { CommandResult }
import ../helpers/surveys { SurveyText, ferry_survey }
import ../main { expect_ferry_answers, run_follow, run_plan }

// The ferry survey with a ban from 2027-03-01, and these minutes of paying out.
fn before_the_ban(pay_out: Str) -> SurveyText {
  ferry_survey.with_ban("Jatka ban", "2027-03-01", "2027-04-30")
    .with_crew("pay_out_minutes", pay_out)
}

test "plan says when to begin paying out each drift that's recommended" with scenarios {
  stdout = """
    Ghat
    Set               Pay out  Haul by    Net out  Hectares  Cubic metres  Limit
    2027-02-28 20:00  19:48    20:32      20:52        17.7     1,063,736  snag: Old ferry
    2027-02-28 23:20  23:08    23:39      23:59         3.0       179,553  closed date: Jatka ban
    2027-02-28 23:45  -        DON'T SET  -               -             -  closed date: Jatka ban

    Best: Set at Ghat at 2027-02-28 20:00, and begin hauling by 20:32 (snag: Old ferry).
    That sweeps 17.7 hectares, or 1,063,736 cubic metres.
    Begin paying out at 19:48.

    """
  survey =
    before_the_ban("12").starting_at(["2027-02-28 20:00", "2027-02-28 23:20", "2027-02-28 23:45"])
  expect run_plan(survey) == CommandResult { stdout }
}

test "follow says when to begin paying out, and shows the net from the start" with scenarios {
  stdout = """
    Time   First end   Last end  Spread  Bow   Sunk
    20:00  150, 5000  250, 5000    100%  0 m  0.0 m
    20:10  150, 5532  250, 5532    100%  0 m  0.0 m
    20:20  150, 6085  250, 6085    100%  0 m  0.0 m
    20:30  150, 6657  250, 6657    100%  0 m  0.0 m
    20:32  150, 6773  250, 6773    100%  0 m  0.0 m  begin hauling
    20:40  150, 7242  250, 7242    100%  0 m  0.0 m
    20:50  150, 7836  250, 7836    100%  0 m  0.0 m
    20:52  150, 7956  250, 7956    100%  0 m  0.0 m  net out

    Set at Ghat at 2027-02-28 20:00, and begin hauling by 20:32 (snag: Old ferry).
    That sweeps 17.7 hectares, or 1,063,736 cubic metres.
    Begin paying out at 19:48.

    """
  expect run_follow(before_the_ban("12"), "Ghat", "2027-02-28 20:00") == CommandResult { stdout }
}

test "paying out may begin before the tide table does" with scenarios {
  stdout = """
    Ghat
    Set               Pay out  Haul by  Net out  Hectares  Cubic metres  Limit
    2027-02-28 18:30  16:30    19:29    19:49        17.4     1,041,468  snag: Old ferry [faster current]
    2027-02-28 20:00  18:00    20:27    20:47        14.8       890,237  snag: Old ferry [faster current]

    Best: Set at Ghat at 2027-02-28 18:30, and begin hauling by 19:29 (snag: Old ferry [faster current]).
    That sweeps 17.4 hectares, or 1,041,468 cubic metres.
    Begin paying out at 16:30.
    Allowance: current 10%, tide 0 min, place 0 m.

    """
  survey = before_the_ban("120")
    .starting_at(["2027-02-28 20:00", "2027-02-28 18:30"])
    .with_allowance(`"current_percent": 10`)
  expect run_plan(survey) == CommandResult { stdout }
}

test "follow gives the time to pay out before the allowance, which doesn't vary it" with scenarios {
  stdout = """
    Time   First end   Last end  Spread  Bow   Sunk
    20:00  150, 5000  250, 5000    100%  0 m  0.0 m
    20:10  150, 5532  250, 5532    100%  0 m  0.0 m
    20:20  150, 6085  250, 6085    100%  0 m  0.0 m
    20:27  150, 6484  250, 6484    100%  0 m  0.0 m  begin hauling
    20:30  150, 6657  250, 6657    100%  0 m  0.0 m
    20:40  150, 7242  250, 7242    100%  0 m  0.0 m
    20:47  150, 7657  250, 7657    100%  0 m  0.0 m  net out

    Variant         Haul by  Limit
    as surveyed     20:32    snag: Old ferry
    faster current  20:27    snag: Old ferry
    slower current  20:37    snag: Old ferry

    Set at Ghat at 2027-02-28 20:00, and begin hauling by 20:27 (snag: Old ferry [faster current]).
    That sweeps 14.8 hectares, or 890,237 cubic metres.
    Begin paying out at 19:59.
    Allowance: current 10%, tide 0 min, place 0 m.

    """
  survey = before_the_ban("1").with_allowance(`"current_percent": 10`)
  expect run_follow(survey, "Ghat", "2027-02-28 20:00") == CommandResult { stdout }
}

test "the time to pay out has its date if that's the day before" with scenarios {
  stdout = """
    Ghat
    Set               Pay out           Haul by  Net out  Hectares  Cubic metres  Limit
    2027-03-01 00:10  2027-02-28 23:55  02:08    02:28        38.3     2,299,211  outside the charted water
    2027-03-01 00:15  00:00             02:09    02:29        38.5     2,312,031  outside the charted water

    Best: Set at Ghat at 2027-03-01 00:15, and begin hauling by 02:09 (outside the charted water).
    That sweeps 38.5 hectares, or 2,312,031 cubic metres.
    Begin paying out at 00:00.

    """
  survey = ferry_survey.with_crew("pay_out_minutes", "15")
    .starting_at(["2027-03-01 00:10", "2027-03-01 00:15"])
  expect run_plan(survey) == CommandResult { stdout }
  expect run_follow(survey, "Ghat", "2027-03-01 00:10").stdout
    .ends_with(" cubic metres.\nBegin paying out at 2027-02-28 23:55.\n")
}

test "plan never has the crew pay out on a closed date" with scenarios {
  stdout = """
    Ghat
    Set               Pay out  Haul by    Net out  Hectares  Cubic metres  Limit
    2027-03-01 00:10  -        DON'T SET  -               -             -  closed date: Rest day
    2027-03-01 00:15  00:00    02:09      02:29        38.5     2,312,031  outside the charted water

    Best: Set at Ghat at 2027-03-01 00:15, and begin hauling by 02:09 (outside the charted water).
    That sweeps 38.5 hectares, or 2,312,031 cubic metres.
    Begin paying out at 00:00.

    """
  survey = ferry_survey.with_ban("Rest day", "2027-02-28", "2027-02-28")
    .with_crew("pay_out_minutes", "15")
    .starting_at(["2027-03-01 00:10", "2027-03-01 00:15"])
  expect run_plan(survey) == CommandResult { stdout }
}

test "follow refuses in every variant a drift that's paid out on a closed date" with scenarios {
  survey = ferry_survey.with_ban("Rest day", "2027-02-28", "2027-02-28")
    .with_crew("pay_out_minutes", "15")
    .with_allowance(`"tide_minutes": 30`)
  result = run_follow(survey, "Ghat", "2027-03-01 00:14")
  expect result.exit_code == 1 and result.stdout.ends_with("""

    Variant      Haul by    Limit
    as surveyed  DON'T SET  closed date: Rest day
    early tide   DON'T SET  closed date: Rest day
    late tide    DON'T SET  closed date: Rest day

    Don't set at Ghat at 2027-03-01 00:14 (closed date: Rest day).
    Allowance: current 0%, tide 30 min, place 0 m.

    """)
  expect run_follow(survey, "Ghat", "2027-03-01 00:15").exit_code == 0
}

test "a drift that isn't recommended has no time to pay out, but keeps the column" with scenarios {
  stdout = """
    Time              First end   Last end  Spread  Bow   Sunk
    23:45             150, 5000  250, 5000    100%  0 m  0.0 m
    23:55             150, 5052  250, 5052    100%  0 m  0.0 m
    2027-03-01 00:05  150, 5052  250, 5052    100%  0 m  0.0 m

    Don't set at Ghat at 2027-02-28 23:45 (closed date: Jatka ban).

    """
  table = """
    Ghat
    Set               Pay out  Haul by    Net out  Hectares  Cubic metres  Limit
    2027-02-28 23:45  -        DON'T SET  -               -             -  closed date: Jatka ban

    None of these drifts can be recommended.

    """
  survey = before_the_ban("12").starting_at(["2027-02-28 23:45"])
  expect run_follow(survey, "Ghat", "2027-02-28 23:45") == CommandResult { exit_code: 1, stdout }
  expect run_plan(survey) == CommandResult { exit_code: 1, stdout: table }
}

test "no minutes of paying out change nothing" with scenarios {
  expect_ferry_answers(before_the_ban("0"))
}

test "minutes of paying out that are out of range or a fraction are a mistake" with scenarios {
  survey = ferry_survey.with_crew("pay_out_minutes", each("121", "-1", "2.5", "null"))
  for result in [run_plan(survey), run_follow(survey, "Ghat", "2027-02-28 20:00")] {
    expect result.exit_code == 2 and result.stdout == ""
    expect result.stderr.contains("pay_out_minutes")
  }
}
