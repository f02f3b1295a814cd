// Tries each proposed place and time in every variant, and picks the best.
//
// Trying one place at one time gives a Trial, which `follow` prints. It holds:
// - a Verdict for each variant, which is the advice that this variant would get by itself.
// - the Outcome, which goes by the strictest of those verdicts, and is one row of `plan`'s table.
//   If the drift is recommended, that holds a Trip, with the crew's times and the water swept.
part proofs/plan

import parallel
import ./allowance { Allowance, Variant, as_surveyed, is_variant_of }
import ./calendar { LocalTime }
import ./drift {
  Drift, Fishery, Limit, Place, Practice, Snapshot, differ_only_in_pay_out, steps_per_minute,
}
import ./hauling { Advice, advise, is_open, may_haul_after, rules_out }
import ./hazards { is_clear_for }
import ./net { Swept }
import ./survey { Survey }

// A recommended drift. What's swept is counted until the haul begins.
pub data Trip { pay_out_at: LocalTime, haul_at: LocalTime, out_at: LocalTime, swept: Swept }
  where swept.volume_m3 >= 0.0  // A NaN couldn't be ranked.

// The limit says why there's no trip, or why its haul can't begin later, in the variant given.
pub data Outcome {
  place: Text,
  start: LocalTime,
  trip: Trip?,
  limit: Limit,
  variant: Variant = as_surveyed,
}

// One variant's own answer.
pub data Verdict { variant: Variant, advice: Advice }

// An outcome, the net as surveyed at each minute until it's out, and each variant's verdict in
// order. For a drift that isn't recommended, the snapshots cover the shortest one that was tried.
pub data Trial { outcome: Outcome, snapshots: List<Snapshot>, verdicts: List<Verdict> }

pub fn try_all(survey: Survey) -> List<Outcome> {
  claim answers_all(result, survey)

  Survey { places, starts, .. } = survey
  parallel.filled_by(places.size * starts.size, index => {
    try_one(survey, places[index / starts.size], starts[index % starts.size]).outcome
  })
}

pub fn try_one(survey: Survey, place: Place, start: LocalTime) -> Trial {
  claim answers(result.outcome, survey, place, start)
  claim is_trial_of(result, survey, place, start) by {
    unfold is_trial_of(result, survey, place, start)
  }

  (surveyed, snapshots) = try_in(as_surveyed, survey, place, start)
  verdicts = parallel.map(survey.allowance.variants(), variant => {
    if variant == as_surveyed { surveyed } else { try_in(variant, survey, place, start).0 }
  })

  strictest_index = verdicts.find_min_by(verdict => verdict.advice.minutes())
    else panic("the drift as surveyed is a variant")
  proof strictest_decides(verdicts, strictest_index, survey, place, start)
  Verdict { variant, advice } = verdicts[strictest_index]

  practice = survey.fishery.practice
  trip: Trip? = match advice {
    :haul_after(minutes, _) => Trip(start, minutes, practice, snapshots[minutes].swept)
    :do_not_set(_) => none
  }

  // A drift that isn't recommended is shown for the shortest that there could be, and its haul.
  minutes_shown = max(advice.minutes(), 1) + practice.haul_minutes
  Trial {
    outcome: Outcome { place: place.name, start, trip, limit: advice.limit(), variant },
    snapshots: snapshots.first_items(minutes_shown + 1),
    verdicts,
  }
}

fn Trip.new(start: LocalTime, fishing_minutes: Size, practice: Practice, swept: Swept) -> Trip {
  haul_at = start.plus(fishing_minutes)
  Trip {
    pay_out_at: practice.pay_out_at(start),
    haul_at,
    out_at: haul_at.plus(practice.haul_minutes),
    swept,
  }
}

// One variant's verdict, and its net at each minute for as long as it was followed.
fn try_in(
  variant: Variant,
  survey: Survey,
  place: Place,
  start: LocalTime,
) -> (Verdict, List<Snapshot>) {
  claim result.0.variant == variant and is_right(result.0, survey, place, start)
  claim if drift_in(variant, survey.fishery, place, start) is some(drift) {
    identical(result.1, drift.snapshots)
  }

  drift = follow_in(variant, survey.fishery, place, start) catch limit {
    return (Verdict { variant, advice: :do_not_set(limit) }, [])
  }

  advice = advise(drift, survey.fishery.practice, survey.hazards, survey.closures)
  (Verdict { variant, advice }, drift.snapshots)
}

// The drift as surveyed doesn't need a copy of the chart.
fn follow_in(variant: Variant, fishery: Fishery, place: Place, start: LocalTime) -> Drift {
  if variant == as_surveyed { return fishery.follow(place, start) }
  fishery.varied(variant).follow(place, start)
}

// The position of the trip that sweeps the most whole cubic metres, or of the first such trip.
pub fn find_best(outcomes: [Outcome]) -> Size? {
  claim if result is some(index) { sweeps_most(outcomes, index) }
  claim (result is none) == outcomes.all(outcome => outcome.trip is none)

  var best: Size? = none, most = 0.0
  for index, outcome in outcomes {
    invariant if best is some(chosen) {
      sweeps_most(outcomes[..index], chosen)
        and outcomes[chosen].trip is some(trip)
        and identical(trip.swept.volume_m3.round(), most)
    } else {
      outcomes[..index].all(earlier => earlier.trip is none)
    }

    trip = outcome.trip else continue
    volume = trip.swept.volume_m3.round()
    if best is none or volume > most {
      best = index
      most = volume
    }
  }

  best
}

// The rest of this file is only for claims. It says what makes an answer right.

// Whether an outcome is the right one for setting the net at this place and time.
pub spec fn answers(outcome: Outcome, survey: Survey, place: Place, start: LocalTime) -> Bool {
  if outcome.place != place.name or outcome.start != start { return false }
  if outcome.trip is some(trip) {
    if not is_safe(trip, survey, place, start) { return false }
    if not is_as_surveyed(trip, survey, place, start) { return false }
  }

  minutes = (outcome.trip?.haul_at else start).minutes - start.minutes
  is_variant_of(outcome.variant, survey.allowance)
    and stops_after(minutes, outcome.limit, outcome.variant, survey, place, start)
    and is_first_to_stop(outcome.variant, minutes, survey, place, start)
}

// Whether the times that the crew is given leave room for paying out and for the haul, and in every
// variant they keep the rules and all between them is safe.
pub spec fn is_safe(trip: Trip, survey: Survey, place: Place, start: LocalTime) -> Bool {
  steps = (trip.out_at.minutes - start.minutes) * steps_per_minute
  trip.pay_out_at.minutes == start.minutes - survey.fishery.practice.pay_out_minutes
    and trip.out_at.minutes == trip.haul_at.minutes + survey.fishery.practice.haul_minutes
    and is_open(survey.closures, trip.pay_out_at.minutes, trip.out_at.minutes)
    and every variant: Variant {
      if is_variant_of(variant, survey.allowance) {
        allows(trip.haul_at.minutes - start.minutes, variant, survey, place, start)
          and drift_in(variant, survey.fishery, place, start) is some(drift)
          and is_clear_for(survey.hazards, drift.track, steps)
      }
    }
}

// Whether the trip sweeps what the drift as surveyed does until the haul begins.
pub spec fn is_as_surveyed(trip: Trip, survey: Survey, place: Place, start: LocalTime) -> Bool {
  survey.fishery.follow(place, start) returns drift
    and drift.snapshots.get(trip.haul_at.minutes - start.minutes) is some(snapshot)
    and identical(trip.swept, snapshot.swept)
}

// The drift in one variant, or none if its net can't be set.
fn drift_in(variant: Variant, fishery: Fishery, place: Place, start: LocalTime) -> Drift? {
  follow_in(variant, fishery, place, start) catch _ { none }
}

// Whether the rules let the haul begin after this many minutes, in one variant.
pub spec fn allows(
  minutes: Int,
  variant: Variant,
  survey: Survey,
  place: Place,
  start: LocalTime,
) -> Bool {
  drift_in(variant, survey.fishery, place, start) is some(drift)
    and may_haul_after(minutes, drift, survey.fishery.practice, survey.hazards, survey.closures)
}

// Whether one variant allows no more than this many minutes of fishing, with the limit in its way.
pub spec fn stops_after(
  minutes: Int,
  limit: Limit,
  variant: Variant,
  survey: Survey,
  place: Place,
  start: LocalTime,
) -> Bool {
  drift = drift_in(variant, survey.fishery, place, start) else return minutes == 0
  Survey { hazards, closures, .. } = survey
  practice = survey.fishery.practice
  rules_out(limit, minutes + 1, drift, practice, hazards, closures)
    and every later in minutes + 1..=practice.longest_drift_minutes {
      not may_haul_after(later, drift, practice, hazards, closures)
    }
}

// Whether each variant that's listed before this one allows more than this many minutes.
pub spec fn is_first_to_stop(
  variant: Variant,
  minutes: Int,
  survey: Survey,
  place: Place,
  start: LocalTime,
) -> Bool {
  variants = survey.allowance.variants()
  any index, listed in variants {
    listed == variant
      and every earlier in 0..index { allows(minutes + 1, variants[earlier], survey, place, start) }
  }
}

// Whether these are the outcomes for the first place at each start, then for the second, and so on.
pub spec fn answers_all(outcomes: [Outcome], survey: Survey) -> Bool {
  Survey { places, starts, .. } = survey
  outcomes.size == places.size * starts.size and every index, outcome in outcomes {
    answers(outcome, survey, places[index / starts.size], starts[index % starts.size])
  }
}

// Whether the verdict gives the latest haul that its variant allows, and what stops a later one.
pub spec fn is_right(verdict: Verdict, survey: Survey, place: Place, start: LocalTime) -> Bool {
  Verdict { variant, advice } = verdict
  stops_after(advice.minutes(), advice.limit(), variant, survey, place, start)
    and (advice is :do_not_set(_) or allows(advice.minutes(), variant, survey, place, start))
}

// Whether these are the right verdicts for all of the survey's variants, in order.
pub spec fn are_verdicts_on(
  verdicts: [Verdict],
  survey: Survey,
  place: Place,
  start: LocalTime,
) -> Bool {
  variants = survey.allowance.variants()
  verdicts.size == variants.size and every i, verdict in verdicts {
    verdict.variant == variants[i] and is_right(verdict, survey, place, start)
  }
}

// This is opaque so that main's proofs can pass it on without looking inside.
pub spec fn is_trial_of(trial: Trial, survey: Survey, place: Place, start: LocalTime) -> Bool {
  opaque
  answers(trial.outcome, survey, place, start)
    and are_verdicts_on(trial.verdicts, survey, place, start)
}

// Whether the chosen outcome has a trip that none outdoes, and that no earlier one equals, in the
// whole cubic metres that are printed.
pub spec fn sweeps_most(outcomes: [Outcome], chosen: Int) -> Bool {
  0 <= chosen < outcomes.size
    and outcomes[chosen].trip is some(best)
    and every index, outcome in outcomes {
      if outcome.trip is some(trip) {
        (volume, most) = (trip.swept.volume_m3.round(), best.swept.volume_m3.round())
        volume <= most and (index >= chosen or volume < most)
      }
    }
}
