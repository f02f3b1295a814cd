// Where the commands find that the water carries a net, on measured bearings and past steps in a
// bank.
import vectors { vec2 }
import server/scenarios { CommandResult }
import ../helpers/basics { at }
import ../helpers/rivers { Banks, banks_at, plain_water, straight_sections }
import ../helpers/surveys { ferry_survey, open_survey, place_at }
import ../main { run_follow, run_plan }
import ../river { Reading }

// Along the channel, the net would pass over 400 m from this snag.
test "a flood that runs off the channel carries the net toward a snag" with scenarios {
  stdout = """
    Ghat
    Set               Haul by  Net out  Hectares  Cubic metres  Limit
    2027-03-01 02:00  02:32    02:52        17.4     1,046,911  snag: Old ferry

    Best: Set at Ghat at 2027-03-01 02:00, and begin hauling by 02:32 (snag: Old ferry).
    That sweeps 17.4 hectares, or 1,046,911 cubic metres.

    """
  survey = ferry_survey
    .replacing(`"flood_mps": 1`, `"flood_mps": 1, "flood_toward": 170`)
    .replacing("[200, 8000]", "[720, 12020]")
    .replacing("[150, 5000]", "[150, 15000]")
    .starting_at(["2027-03-01 02:00"])
  expect run_plan(survey) == CommandResult { stdout }
}

test "a net is spread across a measured current, and not along it" with scenarios {
  stdout = """
    Along
    Set               Haul by    Net out  Hectares  Cubic metres  Limit
    2027-02-28 21:00  DON'T SET  -               -             -  loses its spread

    Across
    Set               Haul by  Net out  Hectares  Cubic metres  Limit
    2027-02-28 21:00  21:10    21:20         5.5       330,451  longest drift

    Best: Set at Across at 2027-02-28 21:00, and begin hauling by 21:10 (longest drift).
    That sweeps 5.5 hectares, or 330,451 cubic metres.

    """
  slanting = Reading { ..plain_water, ebb_toward: 40.0, flood_toward: 220.0 }
  places = [place_at("Along", 100, 4800, 40), place_at("Across", 100, 4800, 150)]
  survey = open_survey.with_places(places)
    .with_crew("longest_drift_minutes", "10")
    .with_river(straight_sections(banks => banks.even(slanting)))
  expect run_plan(survey) == CommandResult { stdout }
  along = run_follow(survey, "Along", "2027-02-28 21:00")
  expect along.exit_code == 1 and along.stdout.contains("164, 4877      0%")
  across = run_follow(survey, "Across", "2027-02-28 21:00")
  expect across.exit_code == 0 and across.stdout.contains("150, 4713     94%")
}

// At low water, the current is halfway between the ebb and the flood, and runs right along the net.
test "the sideways set as the tide turns costs a net no spread" with scenarios {
  stdout = """
    Time              First end   Last end  Spread  Bow   Sunk
    23:50             100, 4800  197, 4826     97%  0 m  0.0 m
    2027-03-01 00:00  240, 4863  337, 4889     97%  0 m  0.0 m
    2027-03-01 00:10  393, 4879  490, 4904     97%  0 m  0.0 m  begin hauling
    2027-03-01 00:20  559, 4846  655, 4872     97%  0 m  0.0 m  net out

    Set at Ghat at 2027-02-28 23:50, and begin hauling by 2027-03-01 00:10 (longest drift).
    That sweeps 0.5 hectares, or 29,630 cubic metres.

    """
  water = Reading { ..plain_water, ebb_toward: 0.0, flood_toward: 150.0 }
  survey = open_survey.with_river(straight_sections(banks => banks.even(water)))
    .with_crew("longest_drift_minutes", "20")
    .with_places([place_at("Ghat", 100, 4800, 75)])
  expect run_follow(survey, "Ghat", "2027-02-28 23:50") == CommandResult { stdout }
}

test "a wreck is met below a bank that steps out at a slanting section" with scenarios {
  stdout = """
    Ghat
    Set               Haul by  Net out  Hectares  Cubic metres  Limit
    2027-02-28 21:00  21:09    21:34         5.3       316,562  snag: Wreck

    Best: Set at Ghat at 2027-02-28 21:00, and begin hauling by 21:09 (snag: Wreck).
    That sweeps 5.3 hectares, or 316,562 cubic metres.

    """
  west = each(-60.0, -65.0)
  sections = [
    banks_at(0.0).even(),
    banks_at(5000.0).even(),
    Banks { left: vec2(west, 5060.0), right: vec2(1000.0, 5600.0) }.even(),
    banks_at(20_000.0, west).even(),
  ]

  survey = open_survey.with_river(sections)
    .with_places([place_at("Ghat", 450, 4000)])
    .with_crew("haul_minutes", "25")
    .with_snag("Wreck", 500, 6040, 15)
  expect run_plan(survey) == CommandResult { stdout }
}

test "a jog opposite a groyne hides neither a wreck nor the groyne" with scenarios {
  var stdout = ""
  for (place, limit) in [("Ghat", "snag: Wreck"), ("Inshore", "reaches the bank")] {
    stdout.add("{place}\nSet               Haul by    Net out  Hectares  Cubic metres  Limit\n")
    for minute in 0..10 {
      start = at("2027-02-28 20:55").plus(minute)
      stdout.add("{start}  DON'T SET  -               -             -  {limit}\n")
    }

    stdout.add("\n")
  }

  stdout.add("None of these drifts can be recommended.\n")
  right = each(1004.0, 1006.0)
  sections = [
    banks_at(0.0).even(),
    banks_at(6000.0).even(),
    banks_at(6005.0, west: 300.0, east: right).even(),
    banks_at(6010.0, west: 300.0, east: right).even(),
    banks_at(6015.0, east: right).even(),
    banks_at(20_000.0, east: right).even(),
  ]

  places = [place_at("Ghat", 450, 5300), place_at("Inshore", 150, 5300)]
  survey = open_survey.with_river(sections)
    .with_places(places)
    .with_crew("haul_minutes", "25")
    .starting_at(["2027-02-28 20:55"], count: 10)
    .with_snag("Wreck", 500, 6300, 15)
  expect run_plan(survey) == CommandResult { exit_code: 1, stdout }
}

test "a wreck is met below a bend whose sections nearly meet on the inner bank" with scenarios {
  stdout = """
    Ghat
    Set               Haul by    Net out  Hectares  Cubic metres  Limit
    2027-02-28 21:00  DON'T SET  -               -             -  snag: Wreck

    None of these drifts can be recommended.

    """
  further = each(0.0, 15.0)
  sections = [
    banks_at(0.0).even(),
    banks_at(5000.0).even(),
    Banks { left: vec2(-20.0, 5005.0 + further), right: vec2(846.0, 5505.0 + further) }.even(),
    Banks {
      left: vec2(-5020.0, 13_665.0 + further),
      right: vec2(-4154.0, 14_165.0 + further),
    }.even(),
  ]

  survey = open_survey.with_river(sections)
    .with_places([place_at("Ghat", 750, 4800)])
    .with_crew("haul_minutes", "25")
    .with_snag("Wreck", 410, 5880, 40)
  expect run_plan(survey) == CommandResult { exit_code: 1, stdout }
}
