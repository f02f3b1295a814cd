// What the commands make of where a snag, a lane or a sanctuary lies.
import server/scenarios { CommandResult }
import ../helpers/surveys { ferry_survey, meghna_survey, open_survey }
import ../main { expect_mistake, ferry_plan, run_plan }

test "a snag whose east and north were swapped is a mistake" with scenarios {
  swapped = meghna_survey.replacing("[1330, 4500]", "[4500, 1330]")
  (survey, place, time, name) = each(
    (swapped, "North ghat", "13:00", "Sunken launch"),
    (ferry_survey.replacing("[200, 8000]", "[8000, 200]"), "Ghat", "20:00", "Old ferry"),
  )

  expect_mistake(survey, place, "2027-02-28 {time}", "the snag {name} is too far from the chart")
}

test "a hazard that's just too far from the chart is named, with its kind" with scenarios {
  outer = `{"name": "Outer", "outline": [[0, 20130], [1000, 20130], [1000, 21000], [0, 21000]]}`
  (list, entry, named) = each(
    ("snags", `{"name": "Jetty", "at": [-142, 6000], "radius_m": 15}`, "snag Jetty"),
    ("lanes", outer, "shipping lane Outer"),
    ("sanctuaries", outer, "sanctuary Outer"),
  )

  survey = ferry_survey.with_entry(list, entry)
  expect_mistake(survey, "Ghat", "2027-02-28 20:00", "the {named} is too far from the chart")
}

test "a snag that's just near enough to the chart is accepted" with scenarios {
  survey = ferry_survey.with_snag("Jetty", -138, 6000, 15)
  expect run_plan(survey) == CommandResult { stdout: ferry_plan }
}

test "a sanctuary that surrounds the whole chart is accepted, and kept to" with scenarios {
  outline = "[[-5000, -5000], [6000, -5000], [6000, 25000], [-5000, 25000]]"
  sanctuary = `{"name": "Whole river", "outline": ` + outline + "}"
  stdout = """
    Ghat
    Set               Haul by    Net out  Hectares  Cubic metres  Limit
    2027-02-28 20:00  DON'T SET  -               -             -  sanctuary: Whole river

    None of these drifts can be recommended.

    """
  survey = ferry_survey.with_entry("sanctuaries", sanctuary)
  expect run_plan(survey) == CommandResult { exit_code: 1, stdout }
}

test "an outline that crosses itself is a mistake" with scenarios {
  bow_tie = `{"name": "Nursery", "outline": [[0, 9000], [500, 9500], [500, 9000], [0, 9500]]}`
  survey = open_survey.with_entry("sanctuaries", bow_tie)
  message =
    "the outline of the sanctuary Nursery crosses itself: list its corners in order around it"
  expect_mistake(survey, "Ghat", "2027-02-28 21:00", message)
}
