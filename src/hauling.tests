import vectors { Vec2 }
import ./drift { Snapshot }
import ./hazards { Hazard }
import ./helpers/basics { at, closure, eastward, snag }
import ./net { Swept }

const practice = Practice { haul_minutes: 20, longest_drift_minutes: 60, least_spread_percent: 60 }

// A net that's set at 23:00 and moves 1200 dm a minute, for as long as it's followed.
fn drift_of(minutes: Size, ending: Limit = :longest) -> Drift {
  posture = Posture {
    first_end: Vec2.zero(),
    last_end: Vec2.zero(),
    spread_percent: 100.0,
    bow_m: 0.0,
    sunk_m: 0.0,
    is_folded: false,
  }

  Drift {
    start: at("2027-02-28 23:00"),
    track: eastward(minutes * steps_per_minute),
    ending,
    snapshots: List.filled(minutes + 1, Snapshot { posture, swept: Swept {} }),
  }
}

fn advice_for(drift: Drift, marked: [Hazard] = [], closures: [Closure] = []) -> Advice {
  advise(drift, practice, Hazards { marked, clearance: 0 }, closures)
}

expect advice_for(drift_of(80)) == :haul_after(60, :longest)

test "the haul ends before the net reaches a snag" {
  stake = Limit.hazard(:snag, "stake")
  expect advice_for(drift_of(80), [snag("stake", 50 * 1200 + 2, 50)]) == :haul_after(30, stake)
  expect advice_for(drift_of(80), [snag("stake", 50 * 1200, 50)]) == :haul_after(29, stake)
}

test "a snag that the net would only reach during the haul still rules the drift out" {
  expect advice_for(drift_of(80), [snag("stake", each(0, 10, 21) * 1200, 50)])
    == :do_not_set(:hazard(:snag, "stake"))
}

test "the haul ends at 23:59 before a closed date, and nothing is set on one" {
  march = closure("ban", "2027-03-01", "2027-04-30")
  expect advice_for(drift_of(80), closures: [march]) == :haul_after(39, :closed("ban"))
  today = closure("rest day", "2027-02-28", "2027-02-28")
  expect advice_for(drift_of(80), closures: [march, today]) == :do_not_set(:closed("rest day"))
}

test "the haul ends before the track does" {
  expect advice_for(drift_of(45, :bank)) == :haul_after(25, :bank)
  expect advice_for(drift_of(each(0, 20), :no_tide)) == :do_not_set(:no_tide)
}

test "the haul begins before the net bunches or folds, even if it would open again" {
  var drift = drift_of(80)
  drift.snapshots[41].posture.spread_percent = 59.9
  expect advice_for(drift) == :haul_after(40, :bunched)
  drift.snapshots[31].posture.is_folded = true
  expect advice_for(drift) == :haul_after(30, :folded)
  drift.snapshots[0].posture.spread_percent = 0.0
  expect advice_for(drift) == :do_not_set(:bunched)
}

test "paying out takes no time from a drift, but may not begin on a closed date" {
  pay_out_minutes = each(0, 1, 15, 120)
  crew = Practice { ..practice, pay_out_minutes }
  hazards = Hazards { marked: [], clearance: 0 }
  closures = [closure("ban", "2027-03-01", "2027-04-30")]
  var drift = drift_of(80)
  expect advise(drift, crew, hazards, closures) == :haul_after(39, :closed("ban"))

  drift.start = at("2027-05-01 00:00").plus(pay_out_minutes)
  expect advise(drift, crew, hazards, closures) == :haul_after(60, :longest)
  drift.start = drift.start.plus(-1)
  expect advise(drift, crew, hazards, closures) == :do_not_set(:closed("ban"))
}
