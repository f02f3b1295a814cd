// Tries each proposed place and time, and picks the best.
import parallel
import ./calendar { LocalTime }
import ./drift { Drift, Limit, Place, Snapshot, steps_per_minute }
import ./hauling { advise, is_open }
import ./hazards { is_clear_for }
import ./net { Swept }
import ./survey { Survey }

// A recommended drift. What's swept is counted until the haul begins.
pub data Trip { haul_at: LocalTime, out_at: LocalTime, swept: Swept }

// The limit says why there's no trip, or why its haul can't begin later.
pub data Outcome { place: Text, start: LocalTime, trip: Trip?, limit: Limit }

// The outcomes for the first place at each start, then those for the second, and so on.
pub fn try_all(survey: Survey) -> List<Outcome> {
  proposals = survey.places.flat_map(place => survey.starts.map(start => (place, start)))
  parallel.map(proposals, ((place, start)) => try_one(survey, place, start).outcome)
}

// An outcome, and the net at each minute until it's out. For a drift that isn't recommended, the
// snapshots cover the shortest one that was tried.
pub data Trial { outcome: Outcome, snapshots: List<Snapshot> }

pub fn try_one(survey: Survey, place: Place, start: LocalTime) -> Trial {
  drift = survey.fishery.follow(place, start) catch limit {
    return Trial { outcome: Outcome { place: place.name, start, trip: none, limit }, snapshots: [] }
  }

  outcome = judge(survey, place, drift)
  out_at = outcome.trip?.out_at else start.plus(1 + survey.fishery.practice.haul_minutes)
  Trial { outcome, snapshots: drift.snapshots.first_items(out_at.minutes - start.minutes + 1) }
}

fn judge(survey: Survey, place: Place, drift: Drift) -> Outcome {
  // The times that the crew is given leave room for the haul, and all between them is safe.
  claim if result.trip is some(trip) {
    trip.out_at.minutes == trip.haul_at.minutes + survey.fishery.practice.haul_minutes
      and is_open(survey.closures, result.start.minutes, trip.out_at.minutes)
      and is_clear_for(
        survey.hazards,
        drift.track,
        (trip.out_at.minutes - result.start.minutes) * steps_per_minute,
      )
  }

  practice = survey.fishery.practice
  match advise(drift, practice, survey.hazards, survey.closures) {
    :do_not_set(limit) => Outcome { place: place.name, start: drift.start, trip: none, limit }
    :haul_after(minutes, limit) => {
      haul_at = drift.start.plus(minutes)
      swept = drift.snapshots[minutes].swept
      trip = Trip { haul_at, out_at: haul_at.plus(practice.haul_minutes), swept }
      Outcome { place: place.name, start: drift.start, trip, limit }
    }
  }
}

// The position of the trip that sweeps the most water, or of the first such trip.
pub fn find_best(outcomes: [Outcome]) -> Size? {
  claim if result is some(index) { outcomes[index].trip is not none }
  claim (result is none) == outcomes.all(outcome => outcome.trip is none)

  var best: Size? = none, most = 0.0
  for index, outcome in outcomes {
    trip = outcome.trip else continue
    if best is none or trip.swept.volume_m3 > most {
      best = index
      most = trip.swept.volume_m3
    }
  }

  best
}
