// Why the strictest verdict speaks for every variant. Then, what follows from an outcome's being
// right: an allowance never adds time, and paying out changes no trip.
part of plan

// Every variant allows the haul of the first verdict with the fewest minutes, and each one before
// it allows a later haul.
proof fn strictest_decides(
  verdicts: [Verdict],
  index: Size,
  survey: Survey,
  place: Place,
  start: LocalTime,
) {
  require are_verdicts_on(verdicts, survey, place, start) and index < verdicts.size

  spec fewest = verdicts[index].advice.minutes()

  require every verdict in verdicts { fewest <= verdict.advice.minutes() }
  require every earlier in 0..index { fewest < verdicts[earlier].advice.minutes() }

  claim is_first_to_stop(verdicts[index].variant, fewest, survey, place, start)
  claim every other: Variant {
    if fewest >= 1 and is_variant_of(other, survey.allowance) {
      allows(fewest, other, survey, place, start)
    }
  }

  prove every verdict in verdicts {
    every minutes in 1..=verdict.advice.minutes() {
      allows(minutes, verdict.variant, survey, place, start)
    }
  }
}

// An allowance never makes a haul later, and never gets a drift recommended that isn't without it.
pub proof fn allowance_never_adds_time(
  with_it: Outcome,
  without: Outcome,
  survey: Survey,
  place: Place,
  start: LocalTime,
) {
  require answers(with_it, survey, place, start)
  require answers(without, Survey { ..survey, allowance: Allowance {} }, place, start)
  claim if with_it.trip is some(trip) {
    without.trip is some(plain) and trip.haul_at.minutes <= plain.haul_at.minutes
  }
}

// Whether all of the paying out for this start is on open dates.
pub spec fn may_pay_out(survey: Survey, start: LocalTime) -> Bool {
  is_open(survey.closures, start.minutes - survey.fishery.practice.pay_out_minutes, start.minutes)
}

// Paying out doesn't change a recommended drift's haul or the water that it sweeps, and only a
// closed date lets it rule a drift out.
pub proof fn paying_out_changes_no_trip(
  with_it: Outcome,
  without: Outcome,
  survey: Survey,
  instant: Fishery,
  place: Place,
  start: LocalTime,
) {
  require differ_only_in_pay_out(survey.fishery, instant) and instant.practice.pay_out_minutes == 0
  require answers(with_it, survey, place, start)
  require answers(without, Survey { ..survey, fishery: instant }, place, start)
  claim if with_it.trip is some(trip) {
    without.trip is some(plain)
      and trip.haul_at == plain.haul_at
      and identical(trip.swept, plain.swept)
  }

  claim if without.trip is not none and with_it.trip is none { not may_pay_out(survey, start) }

  same_hauls(with_it.variant, survey, instant, place, start)
  same_hauls(without.variant, survey, instant, place, start)
}

// If the crew may pay out, each variant allows the hauls that it would if that took no time.
proof fn same_hauls(
  variant: Variant,
  survey: Survey,
  instant: Fishery,
  place: Place,
  start: LocalTime,
) {
  require differ_only_in_pay_out(survey.fishery, instant) and instant.practice.pay_out_minutes == 0
  claim every minutes: Int {
    allows(minutes, variant, survey, place, start)
      == (allows(minutes, variant, Survey { ..survey, fishery: instant }, place, start)
        and may_pay_out(survey, start))
  }
}
