import math { pi }
import ./helpers { at, canal, fishery_on, is_close, midstream }

test "the net goes as far as the tide's integral says, through the drift and the haul" {
  drift = fishery_on(canal(500.0, [1.0, 1.0])).follow(midstream, at("2027-01-09 18:00"))
  expect drift.ending == :longest
  expect drift.snapshots.size == 141 and drift.track.frames.size == 140 * 12 + 1
  for minute, snapshot in drift.snapshots {
    way = 0.99914 * 6.0 * 3600.0 / pi * (1.0 - (pi * F64(minute) / 360.0).cos())
    expect is_close(snapshot.posture.first_end.y, 5000.0 + way, 0.1)
    expect is_close(snapshot.swept.area_m2, 200.0 * way, 20.0)
    expect drift.track.frames[minute * 12][20] == nearest_point(snapshot.posture.last_end)
  }
}

test "the flood brings back a net that went out on the last of the ebb" {
  drift = fishery_on(canal(500.0, [1.0, 1.0])).follow(midstream, at("2027-01-09 23:00"))
  expect drift.snapshots[60].posture.first_end.y > 5900.0
  expect is_close(drift.snapshots[120].posture.first_end.y, 5000.0, 0.1)
}

test "a track stops where the chart, the tide table or the water does" {
  expect fishery_on(canal(20.0, [5.0, 5.0])).follow(midstream, at("2027-01-09 21:00")).ending
    == :off_chart
  expect fishery_on(canal(-0.5, [0.5, 0.5])).follow(midstream, at("2027-01-09 20:00")).ending
    == :aground
  late = fishery_on(canal(20.0, [1.0, 1.0])).follow(midstream, at("2027-01-10 05:30"))
  expect late.ending == :no_tide and late.snapshots.size == 31
}

test "a net that can't be set has no drift" {
  fishery = fishery_on(canal(0.0, [1.0, 1.0]))
  expect fishery.follow(midstream, at("2027-01-09 17:59")) fails Limit.no_tide
  expect fishery.follow(midstream, at("2027-01-10 00:00")) fails Limit.aground
  ashore = Place { ..midstream, from: [900.0, 5000.0] }
  expect fishery.follow(ashore, at("2027-01-09 18:00")) fails Limit.off_chart
}
