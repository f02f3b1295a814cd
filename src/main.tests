// Runs the real main on a simulated machine. This file tests the two commands themselves, and each
// file in commands/ uses its helpers to test one subject.
import server/scenarios { CommandResult, run_command }
import ./helpers/surveys { SurveyText, canal_survey, ferry_survey, open_survey, place_at }

// Runs a command on a machine where this survey is the file survey.json.
fn run_on(survey: SurveyText, arguments: Str) -> CommandResult {
  var result = CommandResult {}
  scenarios.run(main, autostart: false, files: [("survey.json", survey.text)], () => {
    result = run_command(arguments)
  })

  result
}

pub fn run_plan(survey: SurveyText) -> CommandResult { run_on(survey, "plan survey.json") }

pub fn run_follow(survey: SurveyText, place: Str, time: Str) -> CommandResult {
  run_on(survey, "follow survey.json '{place}' '{time}'")
}

// Expects both commands to give this message, and no advice.
pub fn expect_mistake(survey: SurveyText, place: Str, time: Str, message: Str) {
  for result in [run_plan(survey), run_follow(survey, place, time)] {
    expect result == CommandResult { exit_code: 2, stderr: "driftnet: {message}\n" }
  }
}

pub const ferry_plan: Str = """
  Ghat
  Set               Haul by  Net out  Hectares  Cubic metres  Limit
  2027-02-28 20:00  20:32    20:52        17.7     1,063,736  snag: Old ferry

  Best: Set at Ghat at 2027-02-28 20:00, and begin hauling by 20:32 (snag: Old ferry).
  That sweeps 17.7 hectares, or 1,063,736 cubic metres.

  """

// Expects both commands to print just what they do for the ferry survey.
pub fn expect_ferry_answers(survey: SurveyText) {
  expect run_plan(survey) == CommandResult { stdout: ferry_plan }
  expect run_follow(survey, "Ghat", "2027-02-28 20:00")
    == run_follow(ferry_survey, "Ghat", "2027-02-28 20:00")
}

test "plan reports every place and time, and the best" with scenarios {
  stdout = """
    Ghat
    Set               Haul by    Net out  Hectares  Cubic metres  Limit
    2027-02-28 18:00  19:30      19:50        20.1     1,207,237  snag: Old ferry
    2027-02-28 20:30  20:59      21:19        17.2     1,030,821  snag: Old ferry
    2027-02-28 23:00  23:39      23:59         8.1       483,191  closed date: Jatka ban
    2027-03-01 00:30  DON'T SET  -               -             -  closed date: Jatka ban

    Middle
    Set               Haul by    Net out  Hectares  Cubic metres  Limit
    2027-02-28 18:00  20:00      20:20        34.3     2,060,882  longest drift
    2027-02-28 20:30  21:35      21:55        38.4     2,306,226  sanctuary: Nursery
    2027-02-28 23:00  23:39      23:59         8.1       483,191  closed date: Jatka ban
    2027-03-01 00:30  DON'T SET  -               -             -  closed date: Jatka ban

    Far side
    Set               Haul by    Net out  Hectares  Cubic metres  Limit
    2027-02-28 18:00  DON'T SET  -               -             -  shipping lane: Main
    2027-02-28 20:30  DON'T SET  -               -             -  shipping lane: Main
    2027-02-28 23:00  DON'T SET  -               -             -  shipping lane: Main
    2027-03-01 00:30  DON'T SET  -               -             -  closed date: Jatka ban

    Best: Set at Middle at 2027-02-28 20:30, and begin hauling by 21:35 (sanctuary: Nursery).
    That sweeps 38.4 hectares, or 2,306,226 cubic metres.

    """
  expect run_plan(canal_survey) == CommandResult { stdout }
}

test "of two drifts that print the same cubic metres, the first is the best" with scenarios {
  stdout = """
    Upper
    Set               Haul by  Net out  Hectares  Cubic metres  Limit
    2027-02-28 21:00  21:30    21:40        17.4     1,044,159  longest drift

    Lower
    Set               Haul by  Net out  Hectares  Cubic metres  Limit
    2027-02-28 21:00  21:30    21:40        17.4     1,044,159  longest drift

    Best: Set at Upper at 2027-02-28 21:00, and begin hauling by 21:30 (longest drift).
    That sweeps 17.4 hectares, or 1,044,159 cubic metres.

    """
  places = [place_at("Upper", 450, 4800), place_at("Lower", 450, 7000)]
  survey = open_survey.with_places(places)
  expect run_plan(survey) == CommandResult { stdout }
}

test "plan exits with 1 if nothing can be recommended" with scenarios {
  result = run_plan(canal_survey.replacing(`"first": "2027-03-01",`, `"first": "2027-02-28",`))
  expect result.exit_code == 1 and not result.stdout.contains("Best")
  expect result.stdout.ends_with("\nNone of these drifts can be recommended.\n")
}

test "a missing or mistaken survey exits with 2, and recommends nothing" with scenarios {
  survey = canal_survey.replacing("Middle", "Ghat")
  expect run_plan(survey)
    == CommandResult { exit_code: 2, stderr: "driftnet: two places are named Ghat\n" }
  expect run_on(survey, "plan x")
    == CommandResult { exit_code: 2, stderr: "driftnet: \"x\": no such file or folder\n" }
}

test "follow shows one drift until the net is out" with scenarios {
  stdout = """
    Time   First end   Last end  Spread  Bow   Sunk
    20:30  150, 5000  250, 5000    100%  0 m  0.0 m
    20:40  150, 5585  250, 5585    100%  0 m  0.0 m
    20:50  150, 6179  250, 6179    100%  0 m  0.0 m
    20:59  150, 6718  250, 6718    100%  0 m  0.0 m  begin hauling
    21:00  150, 6778  250, 6778    100%  0 m  0.0 m
    21:10  150, 7377  250, 7377    100%  0 m  0.0 m
    21:19  150, 7912  250, 7912    100%  0 m  0.0 m  net out

    Set at Ghat at 2027-02-28 20:30, and begin hauling by 20:59 (snag: Old ferry).
    That sweeps 17.2 hectares, or 1,030,821 cubic metres.

    """
  expect run_follow(canal_survey, "Ghat", "2027-02-28 20:30") == CommandResult { stdout }
}

test "follow refuses what plan would, and an unknown place" with scenarios {
  in_lane = run_follow(canal_survey, "Far side", "2027-02-28 20:31")
  expect in_lane.exit_code == 1 and not in_lane.stdout.contains("begin hauling")
  expect in_lane.stdout.ends_with(
    "Don't set at Far side at 2027-02-28 20:31 (shipping lane: Main).\n"
  )

  stdout = "Don't set at Ghat at 2027-02-27 20:30 (outside the tide table).\n"
  expect run_follow(canal_survey, "Ghat", "2027-02-27 20:30")
    == CommandResult { exit_code: 1, stdout }
  expect run_follow(canal_survey, "Char", "2027-02-28 20:30")
    == CommandResult { exit_code: 2, stderr: "driftnet: the survey has no place named Char\n" }
}

test "a name may be in Bangla, but can't send codes to the terminal" with scenarios {
  stdout = run_plan(canal_survey.replacing("Middle", `মাঝনদী\u001b[2J`)).stdout
  expect stdout.contains("Best: Set at মাঝনদী") and not stdout.has(0x1b)
}

// Bangla keyboards differ in whether a letter with a dot below it is one character or two.
test "a place's name is the same however its letters were typed" with scenarios {
  (joined, dotted) = ("পা\u{9dc}া", "পা\u{9a1}\u{9bc}া")
  (written, typed) = each((joined, dotted), (dotted, joined))
  survey = canal_survey.replacing("Middle", written)
  stdout = run_follow(survey, typed, "2027-02-28 20:30").stdout
  expect stdout.contains("Set at {written} at 2027-02-28 20:30, and begin hauling by 21:35")

  expect run_plan(survey.replacing("Far side", typed))
    == CommandResult { exit_code: 2, stderr: "driftnet: two places are named {typed}\n" }
}

test "follow prints a place's name as the survey has it, and not as it was typed" with scenarios {
  stdout = """
    Time   First end   Last end  Spread  Bow   Sunk
    21:00  450, 4800  550, 4800    100%  0 m  0.0 m
    21:10  450, 5386  550, 5386    100%  0 m  0.0 m
    21:20  450, 5968  550, 5968    100%  0 m  0.0 m
    21:30  450, 6540  550, 6540    100%  0 m  0.0 m  begin hauling
    21:40  450, 7100  550, 7100    100%  0 m  0.0 m  net out

    Set at পা\u{9dc}া at 2027-02-28 21:00, and begin hauling by 21:30 (longest drift).
    That sweeps 17.4 hectares, or 1,044,159 cubic metres.

    """
  survey = open_survey.replacing("Ghat", "পা\u{9dc}া")
  expect run_follow(survey, "পা\u{9a1}\u{9bc}া", "2027-02-28 21:00") == CommandResult { stdout }
}
