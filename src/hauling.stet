// Decides whether a drift may be recommended, and the latest minute at which to begin hauling.
import ./calendar { Closure, is_closed, next_closing }
import ./drift { Drift, Limit, Practice, steps_per_minute }
import ./hazards { Hazards, is_clear_for }
import ./posture { Posture }

// The minutes are counted from setting the net. The limit is what rules out a later haul.
pub type Advice = haul_after(minutes: Size, limit: Limit) | do_not_set(Limit)

// Whether every minute from `first` to `last` is on an open date.
pub spec fn is_open(closures: [Closure], first: Int, last: Int) -> Bool {
  every minute in first..=last {
    every closure in closures { not is_closed(closure, minute) }
  }
}

// Whether the net is spread and unfolded at each minute up to and including this one.
pub spec fn stays_spread(drift: Drift, practice: Practice, minutes: Int) -> Bool {
  minutes < drift.snapshots.size and every minute in 0..=minutes {
    drift.snapshots[minute].posture.spread_percent >= F64(practice.least_spread_percent)
      and not drift.snapshots[minute].posture.is_folded
  }
}

pub fn advise(drift: Drift, practice: Practice, hazards: Hazards, closures: [Closure]) -> Advice {
  // A recommended drift is clear, legal and spread, and the first two last until its haul is over.
  claim if result is :haul_after(minutes, _) {
    1 <= minutes <= practice.longest_drift_minutes
      and is_clear_for(hazards, drift.track, (minutes + practice.haul_minutes) * steps_per_minute)
      and is_open(
        closures,
        drift.start.minutes,
        drift.start.minutes + minutes + practice.haul_minutes,
      )
      and stays_spread(drift, practice, minutes)
  }

  // No drift that meets those rules is refused or cut short.
  claim every minutes in 1..=practice.longest_drift_minutes {
    if is_clear_for(hazards, drift.track, (minutes + practice.haul_minutes) * steps_per_minute)
        and is_open(
          closures,
          drift.start.minutes,
          drift.start.minutes + minutes + practice.haul_minutes,
        )
        and stays_spread(drift, practice, minutes) {
      result is :haul_after(latest, _) and minutes <= latest
    }
  }

  clear = clear_water(drift, hazards)
  var latest = Deadline {
    minutes: clear.steps / steps_per_minute - practice.haul_minutes,
    limit: clear.limit,
  }

  if next_closing(closures, drift.start) is some(closing) {
    // The net has to be out by the last open minute.
    latest.bring_forward(closing.in_minutes - 1 - practice.haul_minutes, :closed(closing.name))
  }

  if first_collapse(drift, practice) is some((minute, limit)) {
    latest.bring_forward(minute - 1, limit)
  }

  latest.bring_forward(practice.longest_drift_minutes, :longest)
  if latest.minutes < 1 { return :do_not_set(latest.limit) }
  :haul_after(latest.minutes, latest.limit)
}

data Deadline { minutes: Int, limit: Limit }

fn Deadline.bring_forward(edit self, minutes: Int, limit: Limit) {
  if minutes < @minutes { self = Deadline { minutes, limit } }
}

// The number of steps before the net nears a hazard or its track ends, and which of those it does.
data ClearWater { steps: Size, limit: Limit }

fn clear_water(drift: Drift, hazards: Hazards) -> ClearWater {
  touch = hazards.first_touch(drift.track)
    else return ClearWater { steps: drift.track.frames.size - 1, limit: drift.ending }
  ClearWater { steps: touch.after_steps, limit: :hazard(touch.kind, touch.name) }
}

// The first minute at which the net is no longer fit to fish, and why.
fn first_collapse(drift: Drift, practice: Practice) -> (Size, Limit)? {
  for minute, snapshot in drift.snapshots {
    if objection_to(snapshot.posture, practice) is some(limit) { return (minute, limit) }
  }

  none
}

fn objection_to(posture: Posture, practice: Practice) -> Limit? {
  is_wide = posture.spread_percent >= F64(practice.least_spread_percent)
  if not is_wide { :bunched } else if posture.is_folded { :folded } else { none }
}
