// Tries each proposed place and time, and picks the best.
import parallel
import ./calendar { LocalTime }
import ./drift { Drift, Limit, Place, Snapshot, steps_per_minute }
import ./hauling { advise, is_open, may_haul_after, rules_out }
import ./hazards { is_clear_for }
import ./net { Swept }
import ./survey { Survey }

// A recommended drift. What's swept is counted until the haul begins.
pub data Trip { haul_at: LocalTime, out_at: LocalTime, swept: Swept }
  where swept.volume_m3 >= 0.0  // A NaN couldn't be ranked.

// The limit says why there's no trip, or why its haul can't begin later.
pub data Outcome { place: Text, start: LocalTime, trip: Trip?, limit: Limit }

// Whether an outcome is the right one for setting the net at this place and time.
pub spec fn answers(outcome: Outcome, survey: Survey, place: Place, start: LocalTime) -> Bool {
  if outcome.place != place.name or outcome.start != start { return false }
  if survey.fishery.follow(place, start) returns drift {
    is_safe(outcome, survey, drift) and is_latest(outcome, survey, drift)
  } else {
    outcome.trip is none
  }
}

// Whether the times that the crew is given leave room for the haul, and all between them is safe.
pub spec fn is_safe(outcome: Outcome, survey: Survey, drift: Drift) -> Bool {
  trip = outcome.trip else return true
  steps = (trip.out_at.minutes - outcome.start.minutes) * steps_per_minute
  trip.out_at.minutes == trip.haul_at.minutes + survey.fishery.practice.haul_minutes
    and is_open(survey.closures, outcome.start.minutes, trip.out_at.minutes)
    and is_clear_for(survey.hazards, drift.track, steps)
}

// Whether the crew fishes for as long as the rules allow, and is told what that sweeps and what
// stops it. With no trip, they allow no fishing at all.
pub spec fn is_latest(outcome: Outcome, survey: Survey, drift: Drift) -> Bool {
  Survey { hazards, closures, .. } = survey
  practice = survey.fishery.practice
  minutes = (outcome.trip?.haul_at else outcome.start).minutes - outcome.start.minutes
  if outcome.trip is some(trip) {
    if not may_haul_after(minutes, drift, practice, hazards, closures) { return false }
    if not identical(trip.swept, drift.snapshots[minutes].swept) { return false }
  }

  rules_out(outcome.limit, minutes + 1, drift, practice, hazards, closures)
    and every later in minutes + 1..=practice.longest_drift_minutes {
      not may_haul_after(later, drift, practice, hazards, closures)
    }
}

// Whether these are the outcomes for the first place at each start, then for the second, and so on.
pub spec fn answers_all(outcomes: [Outcome], survey: Survey) -> Bool {
  Survey { places, starts, .. } = survey
  outcomes.size == places.size * starts.size and every index, outcome in outcomes {
    answers(outcome, survey, places[index / starts.size], starts[index % starts.size])
  }
}

pub fn try_all(survey: Survey) -> List<Outcome> {
  claim answers_all(result, survey)

  Survey { places, starts, .. } = survey
  parallel.filled_by(places.size * starts.size, index => {
    try_one(survey, places[index / starts.size], starts[index % starts.size]).outcome
  })
}

// An outcome, and the net at each minute until it's out. For a drift that isn't recommended, the
// snapshots cover the shortest one that was tried.
pub data Trial { outcome: Outcome, snapshots: List<Snapshot> }

pub fn try_one(survey: Survey, place: Place, start: LocalTime) -> Trial {
  claim answers(result.outcome, survey, place, start)

  drift = survey.fishery.follow(place, start) catch limit {
    return Trial { outcome: Outcome { place: place.name, start, trip: none, limit }, snapshots: [] }
  }

  outcome = judge(survey, place, drift)
  out_at = outcome.trip?.out_at else start.plus(1 + survey.fishery.practice.haul_minutes)
  Trial { outcome, snapshots: drift.snapshots.first_items(out_at.minutes - start.minutes + 1) }
}

fn judge(survey: Survey, place: Place, drift: Drift) -> Outcome {
  claim result.place == place.name and result.start == drift.start
  claim is_safe(result, survey, drift) and is_latest(result, survey, drift)

  practice = survey.fishery.practice
  match advise(drift, practice, survey.hazards, survey.closures) {
    :do_not_set(limit) => Outcome { place: place.name, start: drift.start, trip: none, limit }
    :haul_after(minutes, limit) => {
      haul_at = drift.start.plus(minutes)
      swept = drift.snapshots[minutes].swept
      trip = Trip { haul_at, out_at: haul_at.plus(practice.haul_minutes), swept }
      Outcome { place: place.name, start: drift.start, trip, limit }
    }
  }
}

// Whether the chosen outcome has a trip that none outdoes, and that no earlier one equals.
pub spec fn sweeps_most(outcomes: [Outcome], chosen: Int) -> Bool {
  0 <= chosen < outcomes.size
    and outcomes[chosen].trip is some(best)
    and every index, outcome in outcomes {
      if outcome.trip is some(trip) {
        trip.swept.volume_m3 <= best.swept.volume_m3
          and (index >= chosen or trip.swept.volume_m3 < best.swept.volume_m3)
      }
    }
}

// The position of the trip that sweeps the most water, or of the first such trip.
pub fn find_best(outcomes: [Outcome]) -> Size? {
  claim if result is some(index) { sweeps_most(outcomes, index) }
  claim (result is none) == outcomes.all(outcome => outcome.trip is none)

  var best: Size? = none, most = 0.0
  for index, outcome in outcomes {
    invariant if best is some(chosen) {
      sweeps_most(outcomes[..index], chosen)
        and outcomes[chosen].trip is some(trip)
        and identical(trip.swept.volume_m3, most)
    } else {
      outcomes[..index].all(earlier => earlier.trip is none)
    }

    trip = outcome.trip else continue
    if best is none or trip.swept.volume_m3 > most {
      best = index
      most = trip.swept.volume_m3
    }
  }

  best
}
