// These tests run the real main on a simulated machine.
import vectors { vec2 }
import server/scenarios { CommandResult, run_command }
import ./helpers/basics { at }
import ./helpers/rivers { Banks, banks_at, plain_water, straight_sections }
import ./helpers/surveys {
  SurveyText, canal_survey, ferry_survey, meghna_survey, open_survey, place_at,
}
import ./river { Depth, Reading }

// Runs a command on a machine where this survey is the file survey.json.
fn run_on(survey: SurveyText, arguments: Str) -> CommandResult {
  var result = CommandResult {}
  scenarios.run(main, autostart: false, files: [("survey.json", survey.text)], () => {
    result = run_command(arguments)
  })

  result
}

pub fn run_plan(survey: SurveyText) -> CommandResult { run_on(survey, "plan survey.json") }

pub fn run_follow(survey: SurveyText, place: Str, time: Str) -> CommandResult {
  run_on(survey, "follow survey.json '{place}' '{time}'")
}

// Expects both commands to give this message, and no advice.
pub fn expect_mistake(survey: SurveyText, place: Str, time: Str, message: Str) {
  for result in [run_plan(survey), run_follow(survey, place, time)] {
    expect result == CommandResult { exit_code: 2, stderr: "driftnet: {message}\n" }
  }
}

test "plan reports every place and time, and the best" with scenarios {
  stdout = """
    Ghat
    Set               Haul by    Net out  Hectares  Cubic metres  Limit
    2027-02-28 18:00  19:30      19:50        20.1     1,207,237  snag: Old ferry
    2027-02-28 20:30  20:59      21:19        17.2     1,030,821  snag: Old ferry
    2027-02-28 23:00  23:39      23:59         8.1       483,191  closed date: Jatka ban
    2027-03-01 00:30  DON'T SET  -               -             -  closed date: Jatka ban

    Middle
    Set               Haul by    Net out  Hectares  Cubic metres  Limit
    2027-02-28 18:00  20:00      20:20        34.3     2,060,882  longest drift
    2027-02-28 20:30  21:35      21:55        38.4     2,306,226  sanctuary: Nursery
    2027-02-28 23:00  23:39      23:59         8.1       483,191  closed date: Jatka ban
    2027-03-01 00:30  DON'T SET  -               -             -  closed date: Jatka ban

    Far side
    Set               Haul by    Net out  Hectares  Cubic metres  Limit
    2027-02-28 18:00  DON'T SET  -               -             -  shipping lane: Main
    2027-02-28 20:30  DON'T SET  -               -             -  shipping lane: Main
    2027-02-28 23:00  DON'T SET  -               -             -  shipping lane: Main
    2027-03-01 00:30  DON'T SET  -               -             -  closed date: Jatka ban

    Best: Set at Middle at 2027-02-28 20:30, and begin hauling by 21:35 (sanctuary: Nursery).
    That sweeps 38.4 hectares, or 2,306,226 cubic metres.

    """
  expect run_plan(canal_survey) == CommandResult { stdout }
}

test "plan exits with 1 if nothing can be recommended" with scenarios {
  result = run_plan(canal_survey.replacing(`"first": "2027-03-01",`, `"first": "2027-02-28",`))
  expect result.exit_code == 1 and not result.stdout.contains("Best")
  expect result.stdout.ends_with("\nNone of these drifts can be recommended.\n")
}

test "a missing or mistaken survey exits with 2, and recommends nothing" with scenarios {
  survey = canal_survey.replacing("Middle", "Ghat")
  expect run_plan(survey)
    == CommandResult { exit_code: 2, stderr: "driftnet: two places are named Ghat\n" }
  expect run_on(survey, "plan x")
    == CommandResult { exit_code: 2, stderr: "driftnet: \"x\": no such file or folder\n" }
}

test "a name may be in Bangla, but can't send codes to the terminal" with scenarios {
  stdout = run_plan(canal_survey.replacing("Middle", `মাঝনদী\u001b[2J`)).stdout
  expect stdout.contains("Best: Set at মাঝনদী") and not stdout.has(0x1b)
}

test "follow shows one drift until the net is out" with scenarios {
  stdout = """
    Time   First end   Last end  Spread  Bow   Sunk
    20:30  150, 5000  250, 5000    100%  0 m  0.0 m
    20:40  150, 5585  250, 5585    100%  0 m  0.0 m
    20:50  150, 6179  250, 6179    100%  0 m  0.0 m
    20:59  150, 6718  250, 6718    100%  0 m  0.0 m  begin hauling
    21:00  150, 6778  250, 6778    100%  0 m  0.0 m
    21:10  150, 7377  250, 7377    100%  0 m  0.0 m
    21:19  150, 7912  250, 7912    100%  0 m  0.0 m  net out

    Set at Ghat at 2027-02-28 20:30, and begin hauling by 20:59 (snag: Old ferry).
    That sweeps 17.2 hectares, or 1,030,821 cubic metres.

    """
  expect run_follow(canal_survey, "Ghat", "2027-02-28 20:30") == CommandResult { stdout }
}

test "follow refuses what plan would, and an unknown place" with scenarios {
  in_lane = run_follow(canal_survey, "Far side", "2027-02-28 20:31")
  expect in_lane.exit_code == 1 and not in_lane.stdout.contains("begin hauling")
  expect in_lane.stdout.ends_with(
    "Don't set at Far side at 2027-02-28 20:31 (shipping lane: Main).\n"
  )

  stdout = "Don't set at Ghat at 2027-02-27 20:30 (outside the tide table).\n"
  expect run_follow(canal_survey, "Ghat", "2027-02-27 20:30")
    == CommandResult { exit_code: 1, stdout }
  expect run_follow(canal_survey, "Char", "2027-02-28 20:30")
    == CommandResult { exit_code: 2, stderr: "driftnet: the survey has no place named Char\n" }
}

test "the printed times keep off a closed date, on both sides of it" with scenarios {
  (eve, day) =
    each(("2027-02-28", "2027-03-01"), ("2027-12-31", "2028-01-01"), ("2400-02-28", "2400-02-29"))
  (closed, time, advice) = each(
    (day, "{eve} 23:38", ", and begin hauling by 23:39 (closed date: Jatka ban)."),
    (day, "{eve} 23:39", " (closed date: Jatka ban)."),
    (eve, "{eve} 23:59", " (closed date: Jatka ban)."),
    (eve, "{day} 00:00", ", and begin hauling by 02:00 (longest drift)."),
    ("{eve[..4]}-01-01", "{eve} 23:00", ", and begin hauling by {day} 01:00 (longest drift)."),
  )

  survey = canal_survey
    .replacing(`"2027-03-01", "last": "2027-04-30"`, "\"{closed}\", \"last\": \"{closed}\"")
    .replacing("2027-02-28 ", "{eve} ")
    .replacing("2027-03-01 ", "{day} ")
  result = run_follow(survey, "Middle", time)
  expect result.stdout.contains("at Middle at {time}{advice}\n")
  expect result.exit_code == if advice.contains("hauling") { 0 } else { 1 }
}

// Bangla keyboards differ in whether a letter with a dot below it is one character or two.
test "a place's name is the same however its letters were typed" with scenarios {
  (joined, dotted) = ("পা\u{9dc}া", "পা\u{9a1}\u{9bc}া")
  (written, typed) = each((joined, dotted), (dotted, joined))
  survey = canal_survey.replacing("Middle", written)
  stdout = run_follow(survey, typed, "2027-02-28 20:30").stdout
  expect stdout.contains("Set at {written} at 2027-02-28 20:30, and begin hauling by 21:35")

  expect run_plan(survey.replacing("Far side", typed))
    == CommandResult { exit_code: 2, stderr: "driftnet: two places are named {typed}\n" }
}

pub const ferry_plan: Str = """
  Ghat
  Set               Haul by  Net out  Hectares  Cubic metres  Limit
  2027-02-28 20:00  20:32    20:52        17.7     1,063,736  snag: Old ferry

  Best: Set at Ghat at 2027-02-28 20:00, and begin hauling by 20:32 (snag: Old ferry).
  That sweeps 17.7 hectares, or 1,063,736 cubic metres.

  """

// Expects both commands to print just what they do for the ferry survey.
pub fn expect_ferry_answers(survey: SurveyText) {
  expect run_plan(survey) == CommandResult { stdout: ferry_plan }
  expect run_follow(survey, "Ghat", "2027-02-28 20:00")
    == run_follow(ferry_survey, "Ghat", "2027-02-28 20:00")
}

test "a snag whose east and north were swapped is a mistake" with scenarios {
  swapped = meghna_survey.replacing("[1330, 4500]", "[4500, 1330]")
  (survey, place, time, name) = each(
    (swapped, "North ghat", "13:00", "Sunken launch"),
    (ferry_survey.replacing("[200, 8000]", "[8000, 200]"), "Ghat", "20:00", "Old ferry"),
  )

  expect_mistake(survey, place, "2027-02-28 {time}", "the snag {name} is too far from the chart")
}

test "a hazard that's just too far from the chart is named, with its kind" with scenarios {
  outer = `{"name": "Outer", "outline": [[0, 20130], [1000, 20130], [1000, 21000], [0, 21000]]}`
  (list, entry, named) = each(
    ("snags", `{"name": "Jetty", "at": [-142, 6000], "radius_m": 15}`, "snag Jetty"),
    ("lanes", outer, "shipping lane Outer"),
    ("sanctuaries", outer, "sanctuary Outer"),
  )

  survey = ferry_survey.with_entry(list, entry)
  expect_mistake(survey, "Ghat", "2027-02-28 20:00", "the {named} is too far from the chart")
}

test "a snag that's just near enough to the chart is accepted" with scenarios {
  survey = ferry_survey.with_snag("Jetty", -138, 6000, 15)
  expect run_plan(survey) == CommandResult { stdout: ferry_plan }
}

test "a sanctuary that surrounds the whole chart is accepted, and kept to" with scenarios {
  outline = "[[-5000, -5000], [6000, -5000], [6000, 25000], [-5000, 25000]]"
  sanctuary = `{"name": "Whole river", "outline": ` + outline + "}"
  stdout = """
    Ghat
    Set               Haul by    Net out  Hectares  Cubic metres  Limit
    2027-02-28 20:00  DON'T SET  -               -             -  sanctuary: Whole river

    None of these drifts can be recommended.

    """
  survey = ferry_survey.with_entry("sanctuaries", sanctuary)
  expect run_plan(survey) == CommandResult { exit_code: 1, stdout }
}

test "closed dates that were left in last year are a mistake" with scenarios {
  (current, place, time) =
    each((meghna_survey, "North ghat", "23:45"), (ferry_survey, "Ghat", "20:00"))
  survey = current.with_value("closed", "[]").with_ban("Jatka ban", "2026-03-01", "2026-04-30")
  expect_mistake(survey, place, "2027-02-28 {time}", "the closed dates of Jatka ban ended in 2026")
}

test "closed dates that ended earlier in the same year are accepted" with scenarios {
  survey = ferry_survey.with_ban("Winter ban", "2026-11-01", "2027-01-01")
  expect run_plan(survey) == CommandResult { stdout: ferry_plan }
}

// Along the channel, the net would pass over 400 m from this snag.
test "a flood that runs off the channel carries the net toward a snag" with scenarios {
  stdout = """
    Ghat
    Set               Haul by  Net out  Hectares  Cubic metres  Limit
    2027-03-01 02:00  02:32    02:52        17.4     1,046,911  snag: Old ferry

    Best: Set at Ghat at 2027-03-01 02:00, and begin hauling by 02:32 (snag: Old ferry).
    That sweeps 17.4 hectares, or 1,046,911 cubic metres.

    """
  survey = ferry_survey
    .replacing(`"flood_mps": 1`, `"flood_mps": 1, "flood_toward": 170`)
    .replacing("[200, 8000]", "[720, 12020]")
    .replacing("[150, 5000]", "[150, 15000]")
    .starting_at(["2027-03-01 02:00"])
  expect run_plan(survey) == CommandResult { stdout }
}

test "a wreck is met below a bank that steps out at a slanting section" with scenarios {
  stdout = """
    Ghat
    Set               Haul by  Net out  Hectares  Cubic metres  Limit
    2027-02-28 21:00  21:09    21:34         5.3       316,562  snag: Wreck

    Best: Set at Ghat at 2027-02-28 21:00, and begin hauling by 21:09 (snag: Wreck).
    That sweeps 5.3 hectares, or 316,562 cubic metres.

    """
  west = each(-60.0, -65.0)
  sections = [
    banks_at(0.0).even(),
    banks_at(5000.0).even(),
    Banks { left: vec2(west, 5060.0), right: vec2(1000.0, 5600.0) }.even(),
    banks_at(20_000.0, west).even(),
  ]

  survey = open_survey.with_river(sections)
    .with_places([place_at("Ghat", 450, 4000)])
    .with_crew("haul_minutes", "25")
    .with_snag("Wreck", 500, 6040, 15)
  expect run_plan(survey) == CommandResult { stdout }
}

test "a jog opposite a groyne hides neither a wreck nor the groyne" with scenarios {
  var stdout = ""
  for (place, limit) in [("Ghat", "snag: Wreck"), ("Inshore", "reaches the bank")] {
    stdout.add("{place}\nSet               Haul by    Net out  Hectares  Cubic metres  Limit\n")
    for minute in 0..10 {
      start = at("2027-02-28 20:55").plus(minute)
      stdout.add("{start}  DON'T SET  -               -             -  {limit}\n")
    }

    stdout.add("\n")
  }

  stdout.add("None of these drifts can be recommended.\n")
  right = each(1004.0, 1006.0)
  sections = [
    banks_at(0.0).even(),
    banks_at(6000.0).even(),
    banks_at(6005.0, west: 300.0, east: right).even(),
    banks_at(6010.0, west: 300.0, east: right).even(),
    banks_at(6015.0, east: right).even(),
    banks_at(20_000.0, east: right).even(),
  ]

  places = [place_at("Ghat", 450, 5300), place_at("Inshore", 150, 5300)]
  survey = open_survey.with_river(sections)
    .with_places(places)
    .with_crew("haul_minutes", "25")
    .starting_at(["2027-02-28 20:55"], count: 10)
    .with_snag("Wreck", 500, 6300, 15)
  expect run_plan(survey) == CommandResult { exit_code: 1, stdout }
}

test "a wreck is met below a bend whose sections nearly meet on the inner bank" with scenarios {
  stdout = """
    Ghat
    Set               Haul by    Net out  Hectares  Cubic metres  Limit
    2027-02-28 21:00  DON'T SET  -               -             -  snag: Wreck

    None of these drifts can be recommended.

    """
  further = each(0.0, 15.0)
  sections = [
    banks_at(0.0).even(),
    banks_at(5000.0).even(),
    Banks { left: vec2(-20.0, 5005.0 + further), right: vec2(846.0, 5505.0 + further) }.even(),
    Banks {
      left: vec2(-5020.0, 13_665.0 + further),
      right: vec2(-4154.0, 14_165.0 + further),
    }.even(),
  ]

  survey = open_survey.with_river(sections)
    .with_places([place_at("Ghat", 750, 4800)])
    .with_crew("haul_minutes", "25")
    .with_snag("Wreck", 410, 5880, 40)
  expect run_plan(survey) == CommandResult { exit_code: 1, stdout }
}

// A ban ends on 31 December, and the crew takes 15 minutes to pay out.
fn new_year_survey() -> SurveyText {
  high = `{"time": "2026-12-31 21:00", "height_m": 2}`
  low = `{"time": "2027-01-01 03:00", "height_m": 0}`
  open_survey.with_ban("Winter ban", "2026-12-01", "2026-12-31")
    .with_value("turns", "[{high}, {low}]")
    .with_crew("pay_out_minutes", "15")
}

test "last year's ban is kept to if paying out would begin on its last day" with scenarios {
  stdout = """
    Ghat
    Set               Pay out  Haul by    Net out  Hectares  Cubic metres  Limit
    2027-01-01 00:14  -        DON'T SET  -               -             -  closed date: Winter ban
    2027-01-01 00:15  00:00    00:45      00:55        17.0     1,017,143  longest drift

    Best: Set at Ghat at 2027-01-01 00:15, and begin hauling by 00:45 (longest drift).
    That sweeps 17.0 hectares, or 1,017,143 cubic metres.
    Begin paying out at 00:00.

    """
  survey = new_year_survey().starting_at(["2027-01-01 00:14", "2027-01-01 00:15"])
  expect run_plan(survey) == CommandResult { stdout }
}

test "last year's ban is a mistake if all paying out is in the new year" with scenarios {
  message = "the closed dates of Winter ban ended in 2026"
  survey = new_year_survey().starting_at(["2027-01-01 00:15"])
  expect_mistake(survey, "Ghat", "2027-01-01 00:15", message)
}

test "a net is spread across a measured current, and not along it" with scenarios {
  stdout = """
    Along
    Set               Haul by    Net out  Hectares  Cubic metres  Limit
    2027-02-28 21:00  DON'T SET  -               -             -  loses its spread

    Across
    Set               Haul by  Net out  Hectares  Cubic metres  Limit
    2027-02-28 21:00  21:10    21:20         5.5       330,451  longest drift

    Best: Set at Across at 2027-02-28 21:00, and begin hauling by 21:10 (longest drift).
    That sweeps 5.5 hectares, or 330,451 cubic metres.

    """
  slanting = Reading { ..plain_water, ebb_toward: 40.0, flood_toward: 220.0 }
  places = [place_at("Along", 100, 4800, 40), place_at("Across", 100, 4800, 150)]
  survey = open_survey.with_places(places)
    .with_crew("longest_drift_minutes", "10")
    .with_river(straight_sections(banks => banks.even(slanting)))
  expect run_plan(survey) == CommandResult { stdout }
  along = run_follow(survey, "Along", "2027-02-28 21:00")
  expect along.exit_code == 1 and along.stdout.contains("164, 4877      0%")
  across = run_follow(survey, "Across", "2027-02-28 21:00")
  expect across.exit_code == 0 and across.stdout.contains("150, 4713     94%")
}

test "a net that passes a groyne in deep water doesn't run aground on a far flat" with scenarios {
  stdout = """
    Ghat
    Set               Haul by  Net out  Hectares  Cubic metres  Limit
    2027-02-28 20:55  21:05    21:20         5.9       352,002  longest drift
    2027-02-28 20:56  21:06    21:21         5.9       351,985  longest drift
    2027-02-28 20:57  21:07    21:22         5.9       351,941  longest drift
    2027-02-28 20:58  21:08    21:23         5.9       351,870  longest drift
    2027-02-28 20:59  21:09    21:24         5.9       351,773  longest drift
    2027-02-28 21:00  21:10    21:25         5.9       351,649  longest drift
    2027-02-28 21:01  21:11    21:26         5.9       351,498  longest drift
    2027-02-28 21:02  21:12    21:27         5.9       351,320  longest drift
    2027-02-28 21:03  21:13    21:28         5.9       351,116  longest drift
    2027-02-28 21:04  21:14    21:29         5.8       350,885  longest drift

    Best: Set at Ghat at 2027-02-28 20:55, and begin hauling by 21:05 (longest drift).
    That sweeps 5.9 hectares, or 352,002 cubic metres.

    """
  flat: List<(F64, Depth)> = [(0.0, -2.0), (150.0, -2.0), (200.0, 20.0), (1000.0, 20.0)]
  sections = [
    banks_at(0.0).sounded(flat),
    banks_at(6000.0).sounded(flat),
    banks_at(6005.0, west: 300.0).even(),
    banks_at(6010.0, west: 300.0).even(),
    banks_at(6015.0).sounded(flat),
    banks_at(20_000.0).sounded(flat),
  ]

  survey = open_survey.with_river(sections)
    .with_places([place_at("Ghat", 400, 4800)])
    .with_crew("haul_minutes", "15")
    .with_crew("longest_drift_minutes", "10")
    .starting_at(["2027-02-28 20:55"], count: 10)
  expect run_plan(survey) == CommandResult { stdout }
}

test "of two drifts that print the same cubic metres, the first is the best" with scenarios {
  stdout = """
    Upper
    Set               Haul by  Net out  Hectares  Cubic metres  Limit
    2027-02-28 21:00  21:30    21:40        17.4     1,044,159  longest drift

    Lower
    Set               Haul by  Net out  Hectares  Cubic metres  Limit
    2027-02-28 21:00  21:30    21:40        17.4     1,044,159  longest drift

    Best: Set at Upper at 2027-02-28 21:00, and begin hauling by 21:30 (longest drift).
    That sweeps 17.4 hectares, or 1,044,159 cubic metres.

    """
  places = [place_at("Upper", 450, 4800), place_at("Lower", 450, 7000)]
  survey = open_survey.with_places(places)
  expect run_plan(survey) == CommandResult { stdout }
}
