// Decides whether a drift may be recommended, and the latest minute at which to begin hauling.
import ./calendar { Closure, is_closed, next_closing }
import ./drift { Drift, Limit, Practice, steps_per_minute }
import ./hazards { Hazards, is_clear_for, nears }
import ./posture { Posture }

// The minutes are counted from setting the net. The limit is what rules out a later haul.
pub type Advice = haul_after(minutes: Size, limit: Limit) | do_not_set(Limit)

// The minutes of fishing, which are 0 if the net isn't to be set.
pub fn Advice.minutes(self) -> Size {
  if self is :haul_after(minutes, _) { minutes } else { 0 }
}

pub fn Advice.limit(self) -> Limit {
  match self {
    :haul_after(_, limit) | :do_not_set(limit) => limit
  }
}

// Whether every minute from `first` to `last` is on an open date.
pub spec fn is_open(closures: [Closure], first: Int, last: Int) -> Bool {
  every minute in first..=last {
    every closure in closures { not is_closed(closure, minute) }
  }
}

// Whether the net is spread and unfolded at each minute up to and including this one.
pub spec fn stays_spread(drift: Drift, practice: Practice, minutes: Int) -> Bool {
  minutes < drift.snapshots.size and every minute in 0..=minutes {
    drift.snapshots[minute].posture.spread_percent >= F64(practice.least_spread_percent)
      and not drift.snapshots[minute].posture.is_folded
  }
}

// Whether the haul may begin after this many minutes. The net has to be spread until then, and
// clear until the haul is over. It has to be legal for all the time that it's in the water.
pub spec fn may_haul_after(
  minutes: Int,
  drift: Drift,
  practice: Practice,
  hazards: Hazards,
  closures: [Closure],
) -> Bool {
  out = minutes + practice.haul_minutes
  1 <= minutes <= practice.longest_drift_minutes
    and is_clear_for(hazards, drift.track, out * steps_per_minute)
    and is_open(closures, drift.start.minutes - practice.pay_out_minutes, drift.start.minutes + out)
    and stays_spread(drift, practice, minutes)
}

// Whether a haul that began after this many minutes would run into the limit.
pub spec fn rules_out(
  limit: Limit,
  minutes: Int,
  drift: Drift,
  practice: Practice,
  hazards: Hazards,
  closures: [Closure],
) -> Bool {
  out = minutes + practice.haul_minutes
  if limit == drift.ending and out * steps_per_minute >= drift.track.frames.size { return true }
  pay_out_at = drift.start.minutes - practice.pay_out_minutes
  fished = drift.snapshots[..(minutes + 1).clamp(0, drift.snapshots.size)]
  match limit {
    :hazard(kind, name) => any step in 0..out * steps_per_minute {
      nears(hazards, kind, name, drift.track, step)
    }
    :closed(name) => any closure in closures {
      closure.name == name
        and any minute in pay_out_at..=drift.start.minutes + out { is_closed(closure, minute) }
    }
    :bunched => any snapshot in fished {
      not (snapshot.posture.spread_percent >= F64(practice.least_spread_percent))
    }
    :folded => any snapshot in fished { snapshot.posture.is_folded }
    :longest => minutes > practice.longest_drift_minutes
    :bank | :aground | :off_chart | :no_tide => false
  }
}

pub fn advise(drift: Drift, practice: Practice, hazards: Hazards, closures: [Closure]) -> Advice {
  claim if result is :haul_after(minutes, _) {
    may_haul_after(minutes, drift, practice, hazards, closures)
  }

  // No drift that meets the rules is refused or cut short.
  claim every minutes in 1..=practice.longest_drift_minutes {
    if may_haul_after(minutes, drift, practice, hazards, closures) {
      result is :haul_after(latest, _) and minutes <= latest
    }
  }

  // The limit that's named really is in the way of one more minute of fishing.
  claim match result {
    :haul_after(minutes, limit) => rules_out(limit, minutes + 1, drift, practice, hazards, closures)
    :do_not_set(limit) => rules_out(limit, 1, drift, practice, hazards, closures)
  }

  clear = clear_water(drift, hazards)
  var latest = Deadline {
    minutes: clear.steps / steps_per_minute - practice.haul_minutes,
    limit: clear.limit,
  }

  if next_closing(closures, practice.pay_out_at(drift.start)) is some(closing) {
    // The net has to be paid out, fished and hauled in by the last open minute.
    minutes = closing.in_minutes - 1 - practice.pay_out_minutes - practice.haul_minutes
    latest.bring_forward(minutes, :closed(closing.name))
  }

  if first_collapse(drift, practice) is some((minute, limit)) {
    latest.bring_forward(minute - 1, limit)
  }

  latest.bring_forward(practice.longest_drift_minutes, :longest)
  if latest.minutes < 1 { return :do_not_set(latest.limit) }
  :haul_after(latest.minutes, latest.limit)
}

data Deadline { minutes: Int, limit: Limit }

fn Deadline.bring_forward(edit self, minutes: Int, limit: Limit) {
  if minutes < @minutes { self = Deadline { minutes, limit } }
}

// The number of steps before the net nears a hazard or its track ends, and which of those it does.
data ClearWater { steps: Size, limit: Limit }

fn clear_water(drift: Drift, hazards: Hazards) -> ClearWater {
  touch = hazards.first_touch(drift.track)
    else return ClearWater { steps: drift.track.frames.size - 1, limit: drift.ending }
  ClearWater { steps: touch.after_steps, limit: :hazard(touch.kind, touch.name) }
}

// The first minute at which the net is no longer fit to fish, and why.
fn first_collapse(drift: Drift, practice: Practice) -> (Size, Limit)? {
  for minute, snapshot in drift.snapshots {
    if objection_to(snapshot.posture, practice) is some(limit) { return (minute, limit) }
  }

  none
}

fn objection_to(posture: Posture, practice: Practice) -> Limit? {
  is_wide = posture.spread_percent >= F64(practice.least_spread_percent)
  if not is_wide { :bunched } else if posture.is_folded { :folded } else { none }
}
