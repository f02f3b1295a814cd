// Which shoals the commands stop a net for.
import server/scenarios { CommandResult }
import ../helpers/rivers { banks_at }
import ../helpers/surveys { open_survey, place_at }
import ../main { run_plan }
import ../river { Depth }

test "a net that passes a groyne in deep water doesn't run aground on a far flat" with scenarios {
  stdout = """
    Ghat
    Set               Haul by  Net out  Hectares  Cubic metres  Limit
    2027-02-28 20:55  21:05    21:20         5.9       352,002  longest drift
    2027-02-28 20:56  21:06    21:21         5.9       351,985  longest drift
    2027-02-28 20:57  21:07    21:22         5.9       351,941  longest drift
    2027-02-28 20:58  21:08    21:23         5.9       351,870  longest drift
    2027-02-28 20:59  21:09    21:24         5.9       351,773  longest drift
    2027-02-28 21:00  21:10    21:25         5.9       351,649  longest drift
    2027-02-28 21:01  21:11    21:26         5.9       351,498  longest drift
    2027-02-28 21:02  21:12    21:27         5.9       351,320  longest drift
    2027-02-28 21:03  21:13    21:28         5.9       351,116  longest drift
    2027-02-28 21:04  21:14    21:29         5.8       350,885  longest drift

    Best: Set at Ghat at 2027-02-28 20:55, and begin hauling by 21:05 (longest drift).
    That sweeps 5.9 hectares, or 352,002 cubic metres.

    """
  flat: List<(F64, Depth)> = [(0.0, -2.0), (150.0, -2.0), (200.0, 20.0), (1000.0, 20.0)]
  sections = [
    banks_at(0.0).sounded(flat),
    banks_at(6000.0).sounded(flat),
    banks_at(6005.0, west: 300.0).even(),
    banks_at(6010.0, west: 300.0).even(),
    banks_at(6015.0).sounded(flat),
    banks_at(20_000.0).sounded(flat),
  ]

  survey = open_survey.with_river(sections)
    .with_places([place_at("Ghat", 400, 4800)])
    .with_crew("haul_minutes", "15")
    .with_crew("longest_drift_minutes", "10")
    .starting_at(["2027-02-28 20:55"], count: 10)
  expect run_plan(survey) == CommandResult { stdout }
}

test "a shipping lane stops one net, and a pinnacle that's 2 m wide stops another" with scenarios {
  stdout = """
    Ghat
    Set               Haul by  Net out  Hectares  Cubic metres  Limit
    2027-02-28 21:00  21:18    21:28        10.5       631,143  shipping lane: Ferry crossing

    Char
    Set               Haul by  Net out  Hectares  Cubic metres  Limit
    2027-02-28 21:00  21:10    21:20         5.9       351,649  runs aground

    Best: Set at Ghat at 2027-02-28 21:00, and begin hauling by 21:18 (shipping lane: Ferry crossing).
    That sweeps 10.5 hectares, or 631,143 cubic metres.

    """
  pinnacle: List<(F64, Depth)> = [
    (0.0, 20.0),
    (754.0, 20.0),
    (755.0, -5.0),
    (756.0, 20.0),
    (1000.0, 20.0),
  ]
  sections = [
    banks_at(0.0).even(),
    banks_at(5999.0).even(),
    banks_at(6000.0).sounded(pinnacle),
    banks_at(6001.0).even(),
    banks_at(20_000.0).even(),
  ]

  lane = `{"name": "Ferry crossing", "outline": [[0, 6500], [500, 6500], [500, 6600], [0, 6600]]}`
  survey = open_survey.with_river(sections)
    .with_entry("lanes", lane)
    .with_places([place_at("Ghat", 250, 4800), place_at("Char", 700, 4800)])
  expect run_plan(survey) == CommandResult { stdout }
}
