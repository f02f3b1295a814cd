import math { pi }
import ./helpers { at, canal_survey, is_close }

// How far north the canal's ebb has carried a net by this time, had it been set at 18:00.
fn way_by(time: LocalTime) -> F64 {
  minutes = F64(time.minutes - at("2027-02-28 18:00").minutes)
  0.99914 * 6.0 * 3600.0 / pi * (1.0 - (pi * minutes / 360.0).cos())
}

type Offset = Int where 0 <= it <= 180

test "the net is out within a minute of where it would come too near the snag" (offset: Offset) {
  survey = Survey.read(canal_survey)
  start = at("2027-02-28 18:00").plus(offset)
  outcome = try_one(survey, survey.places[0], start).outcome
  trip = outcome.trip else panic("there's room for a drift")
  expect outcome.limit == :hazard(:snag, "Old ferry")

  // The snag is 3000 m on, its radius is 15 m, and the clearance is 25 m.
  expect way_by(trip.out_at) - way_by(start) < 2960.0
  expect way_by(trip.out_at.plus(1)) - way_by(start) > 2959.5
  expect is_close(trip.swept.area_m2, 100.0 * (way_by(trip.haul_at) - way_by(start)), 10.0)
}

test "each place is tried at each time" {
  outcomes = try_all(Survey.read(canal_survey))
  ferry = Limit.hazard(:snag, "Old ferry")
  nursery = Limit.hazard(:sanctuary, "Nursery")
  lane = Limit.hazard(:lane, "Main")
  ban = Limit.closed("Jatka ban")
  expect outcomes.map(outcome => outcome.limit)
    == [ferry, ferry, ban, ban, :longest, nursery, ban, ban, lane, lane, lane, ban]
  expect outcomes.count(outcome => outcome.trip is not none) == 6
}

test "the best trip sweeps the most water, and a tie goes to the first" {
  start = at("2027-02-28 18:00")
  volumes: List<F64?> = [none, 0.0, 7.0, 7.0, 3.0]
  outcomes = volumes.map(volume => Outcome {
    place: "Ghat",
    start,
    trip: volume.map(volume_m3 => Trip {
      haul_at: start,
      out_at: start,
      swept: Swept { volume_m3 },
    }),
    limit: :longest,
  })

  expect find_best(outcomes) == 2 and find_best(outcomes[..2]) == 1
  expect find_best(outcomes[..1]) is none
}
