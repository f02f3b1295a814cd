import math { pi }
import ./allowance { Allowance }
import ./helpers/basics { at, is_close }
import ./helpers/rivers { canal, deep_drift_share, fishery_on, midstream, plain_water }
import ./helpers/surveys { meghna_survey }
import ./river { Reading, Section }

test "the net goes as far as the tide's integral says, through the drift and the haul" {
  drift = fishery_on(canal(500.0, [1.0, 1.0])).follow(midstream, at("2027-01-09 18:00"))
  expect drift.ending == :longest
  expect drift.snapshots.size == 141 and drift.track.frames.size == 140 * 12 + 1
  for minute, snapshot in drift.snapshots {
    way = deep_drift_share * 6.0 * 3600.0 / pi * (1.0 - (pi * F64(minute) / 360.0).cos())
    expect is_close(snapshot.posture.first_end.y, 5000.0 + way, 0.1)
    expect is_close(snapshot.swept.area_m2, 200.0 * way, 20.0)
    expect drift.track.frames[minute * 12][20] == nearest_point(snapshot.posture.last_end)
  }
}

test "the flood brings back a net that went out on the last of the ebb" {
  drift = fishery_on(canal(500.0, [1.0, 1.0])).follow(midstream, at("2027-01-09 23:00"))
  expect drift.snapshots[60].posture.first_end.y > 5900.0
  expect is_close(drift.snapshots[120].posture.first_end.y, 5000.0, 0.1)

  // The water that it passes twice counts twice.
  way = drift.snapshots[60].posture.first_end.y - 5000.0
  expect is_close(drift.snapshots[120].swept.volume_m3, 2.0 * way * 200.0 * 6.0, 100.0)
}

test "a track stops where the chart, the tide table or the water does" {
  expect fishery_on(canal(20.0, [5.0, 5.0])).follow(midstream, at("2027-01-09 21:00")).ending
    == :off_chart
  expect fishery_on(canal(-0.5, [0.5, 0.5])).follow(midstream, at("2027-01-09 20:00")).ending
    == :aground
  late = fishery_on(canal(20.0, [1.0, 1.0])).follow(midstream, at("2027-01-10 05:30"))
  expect late.ending == :no_tide and late.snapshots.size == 31
}

test "a net that can't be set has no drift" {
  fishery = fishery_on(canal(0.0, [1.0, 1.0]))
  expect fishery.follow(midstream, at("2027-01-09 17:59")) fails Limit.no_tide
  expect fishery.follow(midstream, at("2027-01-10 00:00")) fails Limit.aground
  ashore = Place { ..midstream, from: [900.0, 5000.0] }
  expect fishery.follow(ashore, at("2027-01-09 18:00")) fails Limit.off_chart
}

test "a bend further on doesn't carry the net sideways in a straight reach" {
  readings =
    [0.0, 1000.0].map(from_left_m => Reading { ..plain_water, from_left_m, depth_m: 500.0 })
  river = River.new([
    Section { left: [0.0, 0.0], right: [1000.0, 0.0], readings },
    Section { left: [0.0, 10_100.0], right: [1000.0, 9900.0], readings },
    Section { left: [3400.0, 19_500.0], right: [4400.0, 19_300.0], readings },
  ])

  posture = fishery_on(river).follow(midstream, at("2027-01-09 20:00")).snapshots[60].posture
  expect is_close(posture.first_end.x, 400.0, 0.1)
  expect is_close(posture.spread_percent, 100.0, 0.1)
}

// The second place is set on a slant, and the ebb has a measured bearing just above it.
test "in each variant, the net goes where it would if the survey had said so" {
  variant = each(Allowance { current_percent: 50, tide_minutes: 45, place_m: 130 }.variants())
  written = meghna_survey.with_crew("longest_drift_minutes", "1")
  (survey, model) = (written.read(), written.rewritten(variant).read())
  for start in [at("2027-02-28 12:30"), at("2027-02-28 18:30")] {
    varied = survey.fishery.varied(variant).follow(survey.places[1], start)
    expected = model.fishery.follow(model.places[1], start)
    expect varied.ending == expected.ending and varied.track == expected.track
  }
}

test "a variant may go beyond the ranges that a survey has to keep to" {
  start = at("2027-01-09 21:00")
  fishery = fishery_on(canal(500.0, [10.0, 10.0]))
  faster = fishery.varied(Variant { faster_percent: 50 }).follow(midstream, start)
  expect is_close(
    faster.snapshots[1].posture.first_end.y,
    5000.0 + deep_drift_share * 15.0 * 60.0,
    0.1,
  )

  outermost = Place { ..midstream, from: [1e7, 5000.0] }
  expect fishery.varied(Variant { forward_m: 500 }).follow(outermost, start) fails Limit.off_chart
}
