// Follows a net from where it's set, and records where it goes. Hazards and closed dates are for
// the hauling module to judge.
import json { Json }
import ./allowance { Variant }
import ./calendar { LocalTime }
import ./hazards { Frame, Kind, Track }
import ./net { Net, Swept, is_laid, is_on_chart }
import ./posture { Posture }
import ./rig { Rig }
import ./river { Bearing, Edge, Position, River, Vector, heading, vector_of }
import ./shapes { Point }
import ./soundings { Aground }
import ./tide { TideTable, is_tabled }

pub const steps_per_minute = 12

pub type Minutes = Int where 1 <= it <= 24 * 60
pub type PayOutMinutes = Int where 0 <= it <= 120
pub type Percent = Int where 0 <= it <= 99

// How the crew fishes.
pub data Practice {
  haul_minutes: Minutes,
  longest_drift_minutes: Minutes,
  least_spread_percent: Percent,
  // For this long before the start, the net is in the water but is held on its line.
  pay_out_minutes: PayOutMinutes = 0,
}

// When the net first goes into the water, for a drift that starts at this time.
pub fn Practice.pay_out_at(self, start: LocalTime) -> LocalTime { start.plus(-@pay_out_minutes) }

pub fn Practice.takes_time_to_pay_out(self) -> Bool { @pay_out_minutes > 0 }

pub data Fishery {
  river: River,
  tides: TideTable,
  rig: Rig,
  practice: Practice,
  // How far along its bearing the net is set from each place. This isn't added to the Place, since
  // it may take the net beyond the range of a Position.
  forward_m: Int = 0,
}

// The fishery as it would be if the survey were off in this way.
pub fn Fishery.varied(self, variant: Variant) -> Fishery {
  claim identical(result.rig, @rig) and result.practice == @practice

  Fishery {
    river: @river.faster_by(variant.faster_percent),
    tides: @tides.later_by(variant.later_minutes),
    rig: @rig,
    practice: @practice,
    forward_m: @forward_m + variant.forward_m,
  }
}

// Where the net's first panel starts.
pub fn Fishery.first_end(self, place: Place) -> Vector {
  claim if @forward_m == 0 { identical(result, vector_of(place.from)) }

  if @forward_m == 0 { return vector_of(place.from) }
  vector_of(place.from) + heading(place.toward) * F64(@forward_m)
}

// The net's first panel starts at `from`, and the rest lie in a straight line on the bearing.
pub data Place { name: Text, from: Position, toward: Bearing }

pub Place is Json

// What cuts a drift short.
pub type Limit =
  | hazard(Kind, Text)
  | closed(Text)
  | bank
  | aground
  | off_chart
  | no_tide
  | bunched
  | folded
  | longest

// The net at a whole minute, and all that it has swept so far.
pub data Snapshot { posture: Posture, swept: Swept }

// Why the track stops where it does. `snapshots[m]` is the net m minutes after it was set.
pub data Drift { start: LocalTime, track: Track, ending: Limit, snapshots: List<Snapshot> }
  where snapshots.size == (track.frames.size - 1) / steps_per_minute + 1

// The net partway through a drift, and all that it has swept so far.
pub data Progress { net: Net, swept: Swept }

// Where a drift has got to after this many steps, or none if it can't get that far.
pub spec fn progress(fishery: Fishery, place: Place, start: LocalTime, steps: Int) -> Progress? {
  if steps <= 0 { return fishery.first_progress(place, start) }
  before = try progress(fishery, place, start, steps - 1)
  fishery.next_progress(before, start, try Size.of(steps - 1))
}

// These two are only for `progress`, since a claim can't call code that fails or edits.
fn Fishery.first_progress(self, place: Place, start: LocalTime) -> Progress? {
  net = @set(place, start) catch _ { return none }
  Progress { net, swept: Swept {} }
}

fn Fishery.next_progress(self, before: Progress, start: LocalTime, step: Size) -> Progress? {
  var net = before.net
  swept = @advance(edit net, start, step) catch _ { return none }
  Progress { net, swept: before.swept + swept }
}

// Whether the frame holds every joint of the net, in order.
pub spec fn shows(frame: [Point], net: Net) -> Bool {
  frame.size == net.joints.size
    and every index, joint in net.joints { frame[index] == nearest_point(joint.position) }
}

// Whether each frame holds the whole of this fishery's net as it is at that step, on the chart.
pub spec fn are_frames_of(
  frames: [Frame],
  fishery: Fishery,
  place: Place,
  start: LocalTime,
) -> Bool {
  every step, frame in frames {
    progress(fishery, place, start, step) is some(now)
      and identical(now.net.rig, fishery.rig)
      and shows(frame, now.net)
      and is_on_chart(now.net, fishery.river)
  }
}

// Whether each snapshot is of that same net, at its own minute.
pub spec fn are_snapshots_of(
  snapshots: [Snapshot],
  fishery: Fishery,
  place: Place,
  start: LocalTime,
) -> Bool {
  every minute, snapshot in snapshots {
    progress(fishery, place, start, minute * steps_per_minute) is some(now)
      and identical(snapshot.posture, Posture.of(now.net, fishery.river))
      and identical(snapshot.swept, now.swept)
  }
}

// Whether the tide table covers the start, and the middle of each of this many steps.
pub spec fn has_tides_for(tides: TideTable, start: LocalTime, steps: Int) -> Bool {
  is_tabled(tides, start, 0.0) and every step in 0..steps {
    is_tabled(tides, start, (F64(step) + 0.5) / F64(steps_per_minute))
  }
}

// Follows the net for the longest drift and its haul, or as far as it can go. Fails with a Limit if
// the net can't be set at all.
pub fn Fishery.follow(self, place: Place, start: LocalTime) -> Drift {
  claim succeeds == (progress(self, place, start, 0) is not none)

  // The drift begins at the place and the time that were asked for.
  claim if succeeds {
    result.start == start
      and progress(self, place, start, 0) is some(first)
      and is_laid(first.net, @first_end(place), heading(place.toward))
  }

  claim if succeeds { are_frames_of(result.track.frames, self, place, start) }
  claim if succeeds { are_snapshots_of(result.snapshots, self, place, start) }
  claim if succeeds { has_tides_for(@tides, start, result.track.frames.size - 1) }

  // The track only stops early if the net can't take another step.
  claim if succeeds {
    if result.ending == :longest {
      result.track.frames.size - 1
        == (@practice.longest_drift_minutes + @practice.haul_minutes) * steps_per_minute
    } else {
      result.ending is :bank | :aground | :off_chart | :no_tide
        and progress(self, place, start, result.track.frames.size) is none
    }
  }

  var net = @set(place, start)
  var frames: List<Frame> = [frame_of(net)], swept = Swept {}, ending = Limit.longest
  var snapshots: List<Snapshot> = [Snapshot { posture: Posture.of(net, @river), swept }]
  for step in 0..(@practice.longest_drift_minutes + @practice.haul_minutes) * steps_per_minute {
    invariant frames.size == step + 1 and snapshots.size == step / steps_per_minute + 1
    invariant ending == :longest and identical(net.rig, @rig)
    invariant progress(self, place, start, step) is some(now)
      and identical(now.net, net)
      and identical(now.swept, swept)
    invariant are_frames_of(frames, self, place, start)
    invariant are_snapshots_of(snapshots, self, place, start)
    invariant has_tides_for(@tides, start, step)

    swept += @advance(edit net, start, step) catch limit {
      ending = limit
      break
    }

    frames.push(frame_of(net))
    if (step + 1) % steps_per_minute == 0 {
      snapshots.push(Snapshot { posture: Posture.of(net, @river), swept })
    }
  }

  Drift { start, track: Track { frames }, ending, snapshots }
}

// Whether these are the same fishery, but for how long the crew takes to pay out.
pub spec fn differ_only_in_pay_out(a: Fishery, b: Fishery) -> Bool {
  practice = Practice { ..a.practice, pay_out_minutes: b.practice.pay_out_minutes }
  identical(b, Fishery { ..a, practice })
}

fn Fishery.set(self, place: Place, start: LocalTime) -> Net {
  tide = @tides.at(start, 0.0) else fail Limit.no_tide
  Net.set(@rig, @first_end(place), heading(place.toward), @river, tide) catch e {
    fail match e {
      Aground(_) => Limit.aground
      Edge(_) => Limit.off_chart
    }
  }
}

fn Fishery.advance(self, edit net: Net, start: LocalTime, step: Size) -> Swept {
  tide = @tides.at(start, (F64(step) + 0.5) / F64(steps_per_minute)) else fail Limit.no_tide
  net.advance(@river, tide, 60.0 / F64(steps_per_minute)) catch e {
    fail match e {
      Aground(_) => Limit.aground
      Edge(:bank) => Limit.bank
      Edge(:chart_end) => Limit.off_chart
    }
  }
}

fn frame_of(net: Net) -> Frame { net.joints.map(joint => nearest_point(joint.position)) }

// Whether a number of decimetres is within half of one of these metres. The last digit is room
// for the rounding of floats.
pub spec fn is_rounded(rounded: Int, metres: F64) -> Bool {
  (F64(rounded) - metres * 10.0).abs() <= 0.500_001
}

pub spec fn is_nearest(point: Point, east: F64, north: F64) -> Bool {
  is_rounded(point.x, east) and is_rounded(point.y, north)
}

// The nearest point of the grid on which hazards are checked.
pub fn nearest_point(position: Vector) -> Point {
  claim if position.x.abs() <= 1e8 and position.y.abs() <= 1e8 {
    is_nearest(result, position.x, position.y)
  }

  Point { x: decimetres(position.x), y: decimetres(position.y) }
}

fn decimetres(metres: F64) -> Int {
  claim if metres.abs() <= 1e8 { is_rounded(result, metres) }

  (metres * 10.0).round().to_int() else panic("a position is on the chart")
}
