import math { pi }
import ./allowance { Allowance }
import ./helpers/basics { at, is_close }
import ./helpers/rivers {
  banks_at, brief_fishery_on, canal, deep_drift_share, fishery_on, midstream, plain_water,
  straight_sections,
}
import ./helpers/surveys { meghna_survey }
import ./river { Depth, Reading, Section }

test "the net goes as far as the tide's integral says, through the drift and the haul" {
  drift = fishery_on(canal(500.0, [1.0, 1.0])).follow(midstream, at("2027-01-09 18:00"))
  expect drift.ending == :longest
  expect drift.snapshots.size == 141 and drift.track.frames.size == 140 * 12 + 1
  for minute, snapshot in drift.snapshots {
    way = deep_drift_share * 6.0 * 3600.0 / pi * (1.0 - (pi * F64(minute) / 360.0).cos())
    expect is_close(snapshot.posture.first_end.y, 5000.0 + way, 0.1)
    expect is_close(snapshot.swept.area_m2, 200.0 * way, 20.0)
    expect drift.track.frames[minute * 12][20] == nearest_point(snapshot.posture.last_end)
  }
}

test "the flood brings back a net that went out on the last of the ebb" {
  drift = fishery_on(canal(500.0, [1.0, 1.0])).follow(midstream, at("2027-01-09 23:00"))
  expect drift.snapshots[60].posture.first_end.y > 5900.0
  expect is_close(drift.snapshots[120].posture.first_end.y, 5000.0, 0.1)

  // The water that it passes twice counts twice.
  way = drift.snapshots[60].posture.first_end.y - 5000.0
  expect is_close(drift.snapshots[120].swept.volume_m3, 2.0 * way * 200.0 * 6.0, 100.0)
}

test "a track stops where the chart, the tide table or the water does" {
  expect fishery_on(canal(20.0, [5.0, 5.0])).follow(midstream, at("2027-01-09 21:00")).ending
    == :off_chart
  expect fishery_on(canal(-0.5, [0.5, 0.5])).follow(midstream, at("2027-01-09 20:00")).ending
    == :aground
  late = fishery_on(canal(20.0, [1.0, 1.0])).follow(midstream, at("2027-01-10 05:30"))
  expect late.ending == :no_tide and late.snapshots.size == 31
}

test "a net that can't be set has no drift" {
  fishery = fishery_on(canal(0.0, [1.0, 1.0]))
  expect fishery.follow(midstream, at("2027-01-09 17:59")) fails Limit.no_tide
  expect fishery.follow(midstream, at("2027-01-10 00:00")) fails Limit.aground
  ashore = Place { ..midstream, from: [900.0, 5000.0] }
  expect fishery.follow(ashore, at("2027-01-09 18:00")) fails Limit.off_chart
}

// This current runs due north and south, whatever is in its way.
const due_north = Reading { ..plain_water, ebb_toward: 0.0, flood_toward: 180.0 }

// The depths across a river that's deep, but for a dry peak that's 2 m wide at its foot.
fn peaked(east: F64) -> List<(F64, Depth)> {
  [(0.0, 20.0), (east - 1.0, 20.0), (east, -5.0), (east + 1.0, 20.0), (1000.0, 20.0)]
}

// A river that's deep and 1000 m wide, except within half a metre of this section.
fn river_with(odd: Section) -> River {
  north = odd.left[1]
  River.new([
    banks_at(0.0).even(due_north),
    banks_at(north - 0.5).even(due_north),
    odd,
    banks_at(north + 0.5).even(due_north),
    banks_at(20_000.0).even(due_north),
  ])
}

type NarrowThing = groyne | bar | pinnacle
type East = Int where 401 <= it <= 599
type Way = Int where 10 <= it <= 150

test "a track stops within a step of something too narrow for any joint to land on" (
  thing: NarrowThing,
  east: East,
  way: Way,
  is_ebb: Bool,
) {
  (start, sign) = if is_ebb { (at("2027-01-09 21:00"), 1) } else { (at("2027-01-10 03:00"), -1) }
  north = 5000 + sign * way
  odd = match thing {
    :groyne => banks_at(F64(north), F64(east)).sounded([(0.0, 20.0), (400.0, 20.0)], due_north)
    :bar => banks_at(F64(north)).even(Reading { ..due_north, depth_m: -5.0 })
    :pinnacle => banks_at(F64(north)).sounded(peaked(F64(east)), due_north)
  }

  drift = fishery_on(river_with(odd)).follow(midstream, start)
  expect drift.ending == if thing == :groyne { Limit.bank } else { Limit.aground }
  for point in drift.track.frames[drift.track.frames.size - 1] {
    expect 0 <= (north * 10 - point.y) * sign <= 50
  }
}

test "a net can't be set across a narrow ridge or a groyne, but can drift beside one" {
  start = at("2027-01-09 21:00")
  ridged =
    fishery_on(River.new(straight_sections(banks => banks.sounded(peaked(455.0), due_north))))
  expect ridged.follow(midstream, start) fails Limit.aground
  groyne = banks_at(5105.0, 455.0).sounded([(0.0, 20.0), (400.0, 20.0)], due_north)
  groyned = fishery_on(river_with(groyne))
  expect groyned.follow(Place { ..midstream, toward: 0.0 }, start) fails Limit.off_chart

  beside = Place { ..midstream, from: [456.0, 5000.0] }
  expect ridged.follow(beside, start).ending == :longest
  expect groyned.follow(beside, start).ending == :longest
}

test "a slanting net leaves behind a pinnacle that's only inside the patch around all of it" {
  fishery = fishery_on(river_with(banks_at(5020.0).sounded(peaked(520.0), due_north)))
  expect fishery.follow(Place { ..midstream, toward: 45.0 }, at("2027-01-09 21:00")).ending
    == :longest
}

test "a link that's carried sideways stops before the tip of a groyne" {
  westward = Reading { ..due_north, ebb_toward: 270.0 }
  sections = [
    banks_at(0.0).even(westward),
    banks_at(5104.5).even(westward),
    banks_at(5105.0, 382.0).sounded([(0.0, 20.0), (600.0, 20.0)], westward),
    banks_at(5105.5).even(westward),
    banks_at(20_000.0).even(westward),
  ]

  drift = fishery_on(River.new(sections))
    .follow(Place { ..midstream, toward: 0.0 }, at("2027-01-09 21:00"))
  expect drift.ending == :bank and drift.track.frames.size == 4
}

test "a bend further on doesn't carry the net sideways in a straight reach" {
  readings =
    [0.0, 1000.0].map(from_left_m => Reading { ..plain_water, from_left_m, depth_m: 500.0 })
  river = River.new([
    Section { left: [0.0, 0.0], right: [1000.0, 0.0], readings },
    Section { left: [0.0, 10_100.0], right: [1000.0, 9900.0], readings },
    Section { left: [3400.0, 19_500.0], right: [4400.0, 19_300.0], readings },
  ])

  posture = fishery_on(river).follow(midstream, at("2027-01-09 20:00")).snapshots[60].posture
  expect is_close(posture.first_end.x, 400.0, 0.1)
  expect is_close(posture.spread_percent, 100.0, 0.1)
}

test "a net can't be set between a dry sandbank and the shore" {
  sandbank: List<(F64, Depth)> = [(400.0, -4.0), (700.0, 10.0)]
  fishery = fishery_on(River.new(straight_sections(banks => banks.sounded(sandbank, due_north))))
  inshore = Place { ..midstream, from: [5.0, 5000.0], toward: 40.0 }
  expect fishery.follow(inshore, at("2027-01-09 18:00")) fails Limit.aground
}

type Jut = Int where 30 <= it <= 390
type Flank = Int where 1 <= it <= 20

test "with no bearings, a net passes a groyne or a creek as if it weren't there" (
  jut: Jut,
  flank: Flank,
) {
  (left, right) = each((1, 0), (0, 1), (1, 1), (-1, 0), (0, -1))
  outline = [(0, 0), (5200 - flank, 0), (5200, jut), (5200 + flank, 0), (20_000, 0)]
  sections = outline.map(((north, inset)) => {
    banks_at(F64(north), F64(left * inset), F64(1000 - right * inset)).even()
  })

  drifts = [River.new(sections), canal(20.0, [1.0, 1.0])].map(river => {
    brief_fishery_on(river, 5).follow(midstream, at("2027-01-09 21:00"))
  })

  expect drifts[0].ending == :longest
  for minute, snapshot in drifts[0].snapshots {
    plain = drifts[1].snapshots[minute].posture
    expect is_close((snapshot.posture.first_end - plain.first_end).length(), 0.0)
    expect is_close(snapshot.posture.spread_percent, 100.0)
  }
}

// The second place is set on a slant, and the ebb has a measured bearing just above it.
test "in each variant, the net goes where it would if the survey had said so" {
  variant = each(Allowance { current_percent: 50, tide_minutes: 45, place_m: 130 }.variants())
  written = meghna_survey.with_crew("longest_drift_minutes", "1")
  (survey, model) = (written.read(), written.rewritten(variant).read())
  for start in [at("2027-02-28 12:30"), at("2027-02-28 18:30")] {
    varied = survey.fishery.varied(variant).follow(survey.places[1], start)
    expected = model.fishery.follow(model.places[1], start)
    expect varied.ending == expected.ending and varied.track == expected.track
  }
}

test "a variant may go beyond the ranges that a survey has to keep to" {
  start = at("2027-01-09 21:00")
  fishery = fishery_on(canal(500.0, [10.0, 10.0]))
  faster = fishery.varied(Variant { faster_percent: 50 }).follow(midstream, start)
  expect is_close(
    faster.snapshots[1].posture.first_end.y,
    5000.0 + deep_drift_share * 15.0 * 60.0,
    0.1,
  )

  outermost = Place { ..midstream, from: [1e7, 5000.0] }
  expect fishery.varied(Variant { forward_m: 500 }).follow(outermost, start) fails Limit.off_chart
}
