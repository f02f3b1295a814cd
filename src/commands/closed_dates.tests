// How the commands keep off closed dates, and refuse those of an earlier year.
import server/scenarios { CommandResult }
import ../helpers/surveys { SurveyText, canal_survey, ferry_survey, meghna_survey, open_survey }
import ../main { expect_mistake, ferry_plan, run_follow, run_plan }

test "the printed times keep off a closed date, on both sides of it" with scenarios {
  (eve, day) =
    each(("2027-02-28", "2027-03-01"), ("2027-12-31", "2028-01-01"), ("2400-02-28", "2400-02-29"))
  (closed, time, advice) = each(
    (day, "{eve} 23:38", ", and begin hauling by 23:39 (closed date: Jatka ban)."),
    (day, "{eve} 23:39", " (closed date: Jatka ban)."),
    (eve, "{eve} 23:59", " (closed date: Jatka ban)."),
    (eve, "{day} 00:00", ", and begin hauling by 02:00 (longest drift)."),
    ("{eve[..4]}-01-01", "{eve} 23:00", ", and begin hauling by {day} 01:00 (longest drift)."),
  )

  survey = canal_survey
    .replacing(`"2027-03-01", "last": "2027-04-30"`, "\"{closed}\", \"last\": \"{closed}\"")
    .replacing("2027-02-28 ", "{eve} ")
    .replacing("2027-03-01 ", "{day} ")
  result = run_follow(survey, "Middle", time)
  expect result.stdout.contains("at Middle at {time}{advice}\n")
  expect result.exit_code == if advice.contains("hauling") { 0 } else { 1 }
}

test "closed dates that were left in last year are a mistake" with scenarios {
  (current, place, time) =
    each((meghna_survey, "North ghat", "23:45"), (ferry_survey, "Ghat", "20:00"))
  survey = current.with_value("closed", "[]").with_ban("Jatka ban", "2026-03-01", "2026-04-30")
  expect_mistake(survey, place, "2027-02-28 {time}", "the closed dates of Jatka ban ended in 2026")
}

test "closed dates that ended earlier in the same year are accepted" with scenarios {
  survey = ferry_survey.with_ban("Winter ban", "2026-11-01", "2027-01-01")
  expect run_plan(survey) == CommandResult { stdout: ferry_plan }
}

// A ban ends on 31 December, and the crew takes 15 minutes to pay out.
fn new_year_survey() -> SurveyText {
  high = `{"time": "2026-12-31 21:00", "height_m": 2}`
  low = `{"time": "2027-01-01 03:00", "height_m": 0}`
  open_survey.with_ban("Winter ban", "2026-12-01", "2026-12-31")
    .with_value("turns", "[{high}, {low}]")
    .with_crew("pay_out_minutes", "15")
}

test "last year's ban is kept to if paying out would begin on its last day" with scenarios {
  stdout = """
    Ghat
    Set               Pay out  Haul by    Net out  Hectares  Cubic metres  Limit
    2027-01-01 00:14  -        DON'T SET  -               -             -  closed date: Winter ban
    2027-01-01 00:15  00:00    00:45      00:55        17.0     1,017,143  longest drift

    Best: Set at Ghat at 2027-01-01 00:15, and begin hauling by 00:45 (longest drift).
    That sweeps 17.0 hectares, or 1,017,143 cubic metres.
    Begin paying out at 00:00.

    """
  survey = new_year_survey().starting_at(["2027-01-01 00:14", "2027-01-01 00:15"])
  expect run_plan(survey) == CommandResult { stdout }
}

test "last year's ban is a mistake if all paying out is in the new year" with scenarios {
  message = "the closed dates of Winter ban ended in 2026"
  survey = new_year_survey().starting_at(["2027-01-01 00:15"])
  expect_mistake(survey, "Ghat", "2027-01-01 00:15", message)
}
