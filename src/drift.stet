// Follows a net from where it's set, and records where it goes. Hazards and closed dates are for
// the hauling module to judge.
import json { Json }
import ./calendar { LocalTime }
import ./hazards { Frame, Kind, Track }
import ./net { Aground, Net, Swept }
import ./posture { Posture }
import ./rig { Rig }
import ./river { Bearing, Edge, Position, River, Vector, heading, vector_of }
import ./shapes { Point }
import ./tide { TideTable }

pub const steps_per_minute = 12

pub type Minutes = Int where 1 <= it <= 24 * 60
pub type Percent = Int where 0 <= it <= 99

// How the crew fishes.
pub data Practice {
  haul_minutes: Minutes,
  longest_drift_minutes: Minutes,
  least_spread_percent: Percent,
}

pub data Fishery { river: River, tides: TideTable, rig: Rig, practice: Practice }

// The net's first panel starts at `from`, and the rest lie in a straight line on the bearing.
pub data Place { name: Text, from: Position, toward: Bearing }

pub Place is Json

// What cuts a drift short.
pub type Limit =
  | hazard(Kind, Text)
  | closed(Text)
  | bank
  | aground
  | off_chart
  | no_tide
  | bunched
  | folded
  | longest

// The net at a whole minute, and all that it has swept so far.
pub data Snapshot { posture: Posture, swept: Swept }

// Why the track stops where it does. `snapshots[m]` is the net m minutes after it was set.
pub data Drift { start: LocalTime, track: Track, ending: Limit, snapshots: List<Snapshot> }
  where snapshots.size == (track.frames.size - 1) / steps_per_minute + 1

// Follows the net for the longest drift and its haul, or as far as it can go. Fails with a Limit if
// the net can't be set at all.
pub fn Fishery.follow(self, place: Place, start: LocalTime) -> Drift {
  first_tide = @tides.at(start, 0.0) else fail Limit.no_tide
  var net = Net.set(
    @rig,
    vector_of(place.from),
    heading(place.toward),
    @river,
    first_tide,
  ) catch e {
    fail match e {
      Aground(_) => Limit.aground
      Edge(_) => Limit.off_chart
    }
  }

  var frames: List<Frame> = [frame_of(net)], swept = Swept {}, ending = Limit.longest
  var snapshots: List<Snapshot> = [Snapshot { posture: Posture.of(net, @river), swept }]
  for step in 0..(@practice.longest_drift_minutes + @practice.haul_minutes) * steps_per_minute {
    swept += @advance(edit net, start, step) catch limit {
      ending = limit
      break
    }

    frames.push(frame_of(net))
    if (step + 1) % steps_per_minute == 0 {
      snapshots.push(Snapshot { posture: Posture.of(net, @river), swept })
    }
  }

  Drift { start, track: Track { frames }, ending, snapshots }
}

fn Fishery.advance(self, edit net: Net, start: LocalTime, step: Size) -> Swept {
  tide = @tides.at(start, (F64(step) + 0.5) / F64(steps_per_minute)) else fail Limit.no_tide
  net.advance(@river, tide, 60.0 / F64(steps_per_minute)) catch e {
    fail match e {
      Aground(_) => Limit.aground
      Edge(:bank) => Limit.bank
      Edge(:chart_end) => Limit.off_chart
    }
  }
}

fn frame_of(net: Net) -> Frame { net.joints.map(joint => nearest_point(joint.position)) }

// The nearest point of the grid on which hazards are checked.
pub fn nearest_point(position: Vector) -> Point {
  Point { x: decimetres(position.x), y: decimetres(position.y) }
}

fn decimetres(metres: F64) -> Int {
  (metres * 10.0).round().to_int() else panic("a position is on the chart")
}
