import math { pi }
import random
import vectors { vec2 }
import ./allowance { Allowance }
import ./drift { Fishery, PayOutMinutes }
import ./helpers/basics { at, distance_to_link, is_close }
import ./helpers/rivers { deep_drift_share, midstream, straight_sections }
import ./helpers/surveys { SurveyText, canal_survey, ferry_survey, meghna_survey, place_at }
import ./net { Net }
import ./river { Reading, River, Vector, heading, vector_of }

// How far north the canal's ebb has carried a net by this time, had it been set at 18:00.
fn way_by(time: LocalTime) -> F64 {
  minutes = F64(time.minutes - at("2027-02-28 18:00").minutes)
  deep_drift_share * 6.0 * 3600.0 / pi * (1.0 - (pi * minutes / 360.0).cos())
}

type Offset = Int where 0 <= it <= 180

test "the net is out within a minute of where it would come too near the snag" (offset: Offset) {
  survey = canal_survey.read()
  start = at("2027-02-28 18:00").plus(offset)
  outcome = try_one(survey, survey.places[0], start).outcome
  trip = outcome.trip else panic("there's room for a drift")
  expect outcome.limit == :hazard(:snag, "Old ferry")

  // The snag is 3000 m on, its radius is 15 m, and the clearance is 25 m.
  expect way_by(trip.out_at) - way_by(start) < 2960.0
  expect way_by(trip.out_at.plus(1)) - way_by(start) > 2959.5
  expect is_close(trip.swept.area_m2, 100.0 * (way_by(trip.haul_at) - way_by(start)), 10.0)
}

test "each place is tried at each time" {
  outcomes = try_all(canal_survey.read())
  ferry = Limit.hazard(:snag, "Old ferry")
  nursery = Limit.hazard(:sanctuary, "Nursery")
  lane = Limit.hazard(:lane, "Main")
  ban = Limit.closed("Jatka ban")
  expect outcomes.map(outcome => outcome.limit)
    == [ferry, ferry, ban, ban, :longest, nursery, ban, ban, lane, lane, lane, ban]
  expect outcomes.count(outcome => outcome.trip is not none) == 6
}

test "the best trip sweeps the most water, and a tie goes to the first" {
  start = at("2027-02-28 18:00")
  volumes: List<F64?> = [none, 0.0, 7.0, 7.0, 3.0]
  outcomes = volumes.map(volume => Outcome {
    place: "Ghat",
    start,
    trip: volume.map(volume_m3 => Trip {
      pay_out_at: start,
      haul_at: start,
      out_at: start,
      swept: Swept { volume_m3 },
    }),
    limit: :longest,
  })

  expect find_best(outcomes) == 2 and find_best(outcomes[..2]) == 1
  expect find_best(outcomes[..1]) is none
}

type Slant = Int where -50 <= it <= 50
type Later = Int where 0 <= it <= 240

test "the best drift in the canal is the one that sweeps the most by hand" (
  slants: [Slant; 2],
  offsets: [Later; 2],
) {
  var survey = canal_survey.read()
  survey.places.truncate(2)
  for i, slant in slants { survey.places[i].toward = F64(90 + slant) }
  survey.starts = offsets.map(offset => at("2027-02-28 18:00").plus(offset))
  outcomes = try_all(survey)

  // The net is 100 m long and 6 m deep.
  var volumes = List<F64>()
  for i, outcome in outcomes {
    trip = outcome.trip else panic("there's room for a drift")
    width = 100.0 * F64(slants[i / 2]).to_radians().cos()
    volumes.push(6.0 * width * (way_by(trip.haul_at) - way_by(outcome.start)))
    expect is_close(trip.swept.volume_m3, volumes[i], 60.0)
  }

  expect find_best(outcomes) is some(best) and volumes.all(volume => volume <= volumes[best] + 1.0)
}

test "a net that drags in the shallows covers more ground, but isn't the best" {
  var survey = canal_survey.read()
  readings = [(0.0, 0.0), (300.0, 0.0), (350.0, 500.0), (1000.0, 500.0)].map(
    ((from_left_m, depth_m)) => {
      Reading {
        from_left_m,
        depth_m,
        ebb_mps: if depth_m < 6.0 { 0.7 } else { 0.4 },
        flood_mps: 0.4,
      }
    }
  )

  survey.fishery.river = River.new(straight_sections(banks => banks.section(readings)))
  survey.starts.truncate(1)
  outcomes = try_all(survey)
  (some(shallow), some(deep)) = (outcomes[0].trip, outcomes[1].trip) else panic("both can drift")
  expect shallow.swept.area_m2 > deep.swept.area_m2
  expect find_best(outcomes) == 1
}

type East = Int where 500 <= it <= 1300
type North = Int where 6000 <= it <= 8600
type Weight = Int where 100 <= it <= 220

// This moves the net itself and measures in metres, so it shares nothing with the grid's checks.
test "in a bending river, a recommended net keeps its clearance from a snag wherever that is" (
  east: East,
  north: North,
  weight_g: Weight,
) {
  written = meghna_survey.replacing("[1150, 7900]", "[{east}, {north}]")
  survey = written.replacing(`"weight_g": 135`, "\"weight_g\": {weight_g}").read()
  start = at("2027-02-28 11:00")
  outcome = try_one(survey, survey.places[0], start).outcome

  // The snag's radius is 15 m, and the clearance is 25 m.
  snag = vec2(F64(east), F64(north))
  minutes = (outcome.trip?.out_at else start.plus(25)).minutes - start.minutes
  if outcome.trip is not none { expect nearest_pass(survey, start, minutes, snag) > 40.0 }
  if outcome.limit == :hazard(:snag, "Old stakes") {
    expect nearest_pass(survey, start, minutes + 1, snag) < 40.0 + 25.0
  } else {
    expect outcome.trip is not none
  }
}

fn nearest_pass(survey: Survey, start: LocalTime, minutes: Int, point: Vector) -> F64 {
  Fishery { river, tides, rig, .. } = survey.fishery
  place = survey.places[0]
  first_tide = tides.at(start, 0.0) else panic("the table covers the start")
  var net = Net.set(rig, vector_of(place.from), heading(place.toward), river, first_tide)
  var nearest = F64.infinity()
  for step in 0..=minutes * 12 {
    for i in 1..net.joints.size {
      nearest =
        min(nearest, distance_to_link(point, net.joints[i - 1].position, net.joints[i].position))
    }

    tide = tides.at(start, (F64(step) + 0.5) / 12.0) else panic("the table covers the drift")
    _ = net.advance(river, tide, 5.0)
  }

  nearest
}

type Veer = Int where 1 <= it <= 7

// The net is set an hour before the current runs hardest, and is followed for that hour.
test "a net goes where the survey's bearings say, on the ebb and on the flood" (veers: [Veer; 2]) {
  (ebb_veer, flood_veer) =
    each((0, veers[1]), (veers[0], 0), (veers[0], veers[1]), (-veers[0], -veers[1]))
  var reading = `"flood_mps": 1`
  if ebb_veer != 0 { reading += ", \"ebb_toward\": {ebb_veer.floor_mod(360)}" }
  if flood_veer != 0 { reading += ", \"flood_toward\": {180 + flood_veer}" }
  survey = ferry_survey.replacing(`"flood_mps": 1`, reading).read()
  place = Place { name: "midstream", from: [450.0, 10_000.0], toward: 90.0 }

  (ebb, flood) = (heading(F64(ebb_veer.floor_mod(360))), heading(F64(180 + flood_veer)))
  for (start, running, other) in [
    ("2027-02-28 20:00", ebb, flood),
    ("2027-03-01 02:00", flood, ebb),
  ] {
    // The current is halfway between the two at slack water, and swings from there as a sine.
    way = ((running + other) / 2.0 * 3600.0 + (running - other) / 2.0 * (3.0 * 3600.0 / pi))
      * deep_drift_share
    moved = survey.fishery.follow(place, at(start)).snapshots[60].posture.first_end
      - vector_of(place.from)
    expect is_close((moved - way).length(), 0.0, 0.1)
  }
}

// The example's river with a short net that's set in, near or well away from its hazards and banks.
fn short_drifts_from(east: Int, north: Int, toward: Int) -> SurveyText {
  panel = `{"length_m": 30, "depth_m": 6, "floats": 10, "float_lift_g": 300, "weights": 15, "weight_g": 120}`
  meghna_survey.with_places([place_at("Ghat", east, north, toward)])
    .with_value("panels", "[{panel}, {panel}]")
    .with_crew("haul_minutes", "5")
    .with_crew("longest_drift_minutes", "25")
}

// The model writes each variant out as a survey of its own, with no allowance.
test "the advice is the worst that any variant would get as a survey of its own" (seed: u64) {
  set_time_limit(120s)
  var rng = random.new(seed)
  (east, north, clock) = each(
    (1120, 8350, "12:30"),  // above a snag on the ebb
    (1120, 7450, "18:30"),  // below it on the flood
    (450, 8500, "16:00"),   // beside the lane as the tide turns
    (1230, 8700, "19:00"),  // near a bank and the end of the chart
    (700, 7000, "04:30"),   // near the start of the tide table
    (700, 7000, "23:35"),   // before a closed date
  )

  written = short_drifts_from(east + rng.below(60), north + rng.below(200), 240 + rng.below(60))
  start = at("2027-02-28 {clock}").plus(rng.below(20))
  [current, tide, place] = [50, 120, 150].map(most => [0, most, rng.below(most)][rng.below(3)])[..]
    else panic("there are three")
  fields = "\"current_percent\": {current}, \"tide_minutes\": {tide}, \"place_m\": {place}"
  survey = written.with_allowance(fields).read()
  Trial { outcome, snapshots, verdicts } = try_one(survey, survey.places[0], start)

  variants = Allowance { current_percent: current, tide_minutes: tide, place_m: place }.variants()
  models = variants.map(variant => {
    model = written.rewritten(variant).read()
    try_one(model, model.places[0], start)
  })

  minutes = models.map(model => minutes_fished(model.outcome))
  expect verdicts.map(verdict => verdict.variant) == variants
  var worst = 0
  for i, verdict in verdicts {
    expect verdict.advice.minutes() == minutes[i]
    expect verdict.advice.limit() == models[i].outcome.limit
    if minutes[i] < minutes[worst] { worst = i }
  }

  expect outcome.variant == variants[worst] and outcome.limit == models[worst].outcome.limit
  expect outcome.trip?.haul_at == models[worst].outcome.trip?.haul_at
  expect outcome.trip?.out_at == models[worst].outcome.trip?.out_at
  expect snapshots == models[0].snapshots.first_items(max(minutes[worst], 1) + 5 + 1)
  if outcome.trip is some(trip) {
    expect trip.swept == models[0].snapshots[minutes[worst]].swept
  }
}

fn minutes_fished(outcome: Outcome) -> Int {
  (outcome.trip?.haul_at else outcome.start).minutes - outcome.start.minutes
}

type AroundMidnight = Int where -150 <= it <= 150

// The net drifts to the snag on the ebb, and away from it on the flood after midnight.
test "paying out changes no advice, unless it would begin on a closed date" (
  pay_out: PayOutMinutes,
  offset: AroundMidnight,
) {
  closed = each("2027-02-27", "2027-02-28", "2027-03-01")
  written = ferry_survey.with_ban("Ban", closed, closed).with_allowance(`"tide_minutes": 20`)
  start = at("2027-03-01 00:00").plus(offset)
  (plain, survey) = (written.read(), written.with_crew("pay_out_minutes", "{pay_out}").read())
  without = try_one(plain, plain.places[0], start)
  with_it = try_one(survey, survey.places[0], start)

  pay_out_at = start.plus(-pay_out)
  if "{pay_out_at}".starts_with(closed) {
    expect with_it.outcome.trip is none and with_it.outcome.limit == :closed("Ban")
  } else {
    trip = without.outcome.trip.map(trip => Trip { ..trip, pay_out_at })
    expect with_it == Trial { ..without, outcome: Outcome { ..without.outcome, trip } }
  }
}
