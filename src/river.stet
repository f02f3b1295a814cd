// Charts the river as a strip of reaches between surveyed cross-sections. It finds where a point
// is in them, and blends the readings around it. Positions are in metres, with x to the east and y
// to the north.
part currents

import json { Json }
import vectors { Vec2, vec2 }
import ./mistake { Mistake }
import ./reach { Reach, reaches_between }
import ./tide { Tide }

pub type Vector = Vec2<F64>

// This is wide enough for UTM coordinates.
pub type Coordinate = F64 where -1e7 <= it <= 1e7, "must be from -10000000 to 10000000"
pub type Position = [Coordinate; 2]
pub type Bearing = F64 where 0.0 <= it <= 360.0, "must be from 0 to 360"
pub type Depth = F64 where -20.0 <= it <= 500.0, "must be from -20 to 500"
pub type Speed = F64 where 0.0 <= it <= 10.0, "must be from 0 to 10"

pub fn vector_of(position: Position) -> Vector { vec2(position[0], position[1]) }

// The unit vector for a compass bearing.
pub fn heading(degrees: Bearing) -> Vector {
  vec2(degrees.to_radians().sin(), degrees.to_radians().cos())
}

// What was measured at one spot. The depth is below the zero of the tide table, and the speeds are
// the surface current at its hardest. A current with no bearing follows the channel.
pub data Reading {
  from_left_m: F64,
  depth_m: Depth,
  ebb_mps: Speed,
  flood_mps: Speed,
  ebb_toward: Bearing? = none,
  flood_toward: Bearing? = none,
}

// A line from bank to bank. Left and right are as seen when facing the sea.
pub data Section { left: Position, right: Position, readings: List<Reading> }

pub Reading is Json
pub Section is Json

// A current is the river's own steady flow, plus a part that swings with the tide.
data Sample { depth_m: F64, steady: Current, tidal: Current }

Sample is vector

// A section, with samples at fractions of its width that rise from 0 to 1.
pub type Profile {
  pub readonly left: Vector,
  pub readonly right: Vector,
  pub readonly fractions: List<F64>,
  samples: List<Sample>,
}

// Reach i lies between profiles i and i + 1.
pub type River { pub readonly profiles: List<Profile>, pub readonly reaches: List<Reach> }

// `along` and `across` go from 0 to 1: down the reach, and from its left bank to its right. In a
// step, `across` is the fraction of the upper section that's abreast, and may be beyond its ends.
pub data Spot { reach: Size, along: F64, across: F64 }

// Where a point has left the charted water.
pub type Edge = bank | chart_end

// The sections have to be in order, with the one nearest to the sea last.
pub fn River.new(sections: [Section]) -> River {
  if sections.size < 2 {
    fail Mistake { message: "the river needs at least two sections" }
  }

  for i in 1..sections.size {
    if not is_convex_reach(sections[i - 1], sections[i]) {
      fail Mistake {
        message: "sections {i} and {i + 1} don't enclose a reach: list sections toward the sea, "
          + "take left and right facing the sea, and add a section at a sharp bend",
      }
    }
  }

  var profiles = List<Profile>()
  for index, section in sections { profiles.push(profile_of(section, index)) }
  River { profiles, reaches: reaches_between(profiles.map(one => (one.left, one.right))) }
}

fn is_convex_reach(upper: Section, lower: Section) -> Bool {
  corners = [upper.left, upper.right, lower.right, lower.left].map(corner => vector_of(corner))
  [0, 1, 2, 3].all(i => leftness(corners[i], corners[(i + 1) % 4], corners[(i + 2) % 4]) > 0.0)
}

// Positive if the point is to the left of the line from a to b.
pub fn leftness(a: Vector, b: Vector, point: Vector) -> F64 { (b - a).cross(point - a) }

fn profile_of(section: Section, index: Size) -> Profile {
  if section.readings.is_empty() {
    fail Mistake { message: "section {index + 1} has no readings" }
  }

  left = vector_of(section.left)
  right = vector_of(section.right)
  width = (right - left).length()

  var fractions = List<F64>(), samples = List<Sample>()
  for reading in section.readings {
    fraction = reading.from_left_m / width
    if not (0.0 <= fraction <= 1.0) or (fractions.last() is some(last) and fraction <= last) {
      fail Mistake {
        message: "in section {index + 1}, from_left_m has to rise from one reading to the next, "
          + "and be from 0 to the width of {(width * 10.0).floor() / 10.0} m",
      }
    }

    fractions.push(fraction)
    samples.push(reading.sample())
  }

  if fractions[0] > 0.0 {
    fractions.insert(0, 0.0)
    samples.insert(0, shore_beside(samples[0]))
  }

  if fractions[fractions.size - 1] < 1.0 {
    fractions.push(1.0)
    samples.push(shore_beside(samples[samples.size - 1]))
  }

  Profile { left, right, fractions, samples }
}

// The depth and the current fade to nothing at a bank that has no reading of its own. Ground that's
// already above the tide table's zero stays as high.
fn shore_beside(nearest: Sample) -> Sample {
  Sample { depth_m: min(nearest.depth_m, 0.0), steady: Current {}, tidal: Current {} }
}

// Whether a point is between the banks of one of the reaches, and isn't beyond either of its ends.
pub spec fn is_charted(river: River, point: Vector) -> Bool {
  any reach in 0..river.profiles.size - 1 {
    (upper, lower) = (river.profiles[reach], river.profiles[reach + 1])
    leftness(upper.left, lower.left, point) <= 0.0 <= leftness(upper.right, lower.right, point)
      and not (leftness(upper.left, upper.right, point) < 0.0)
      and not (leftness(lower.left, lower.right, point) > 0.0)
  }
}

// Looks for a point in every reach, and returns none if it isn't in the charted water.
pub fn River.find(self, point: Vector) -> Spot? {
  claim if result is not none { is_charted(self, point) }

  for reach in 0..@profiles.size - 1 {
    if @seaward_of(reach, point) >= 0.0 >= @seaward_of(reach + 1, point)
        and @is_between_banks(reach, point) {
      return @spot_in(reach, point)
    }
  }

  none
}

// Finds a point that has moved a short way from the given reach, or fails with the Edge it crossed.
pub fn River.follow(self, last_reach: Size, point: Vector) -> Spot {
  claim if succeeds { is_charted(self, point) }

  var reach = last_reach
  while @seaward_of(reach + 1, point) > 0.0 {
    if reach + 2 == @profiles.size { fail Edge.chart_end }
    reach += 1
  }

  while @seaward_of(reach, point) < 0.0 {
    if reach == 0 { fail Edge.chart_end }
    reach -= 1
  }

  if not @is_between_banks(reach, point) { fail Edge.bank }
  @spot_in(reach, point)
}

// Positive if the point is on the seaward side of a profile's line.
pub fn River.seaward_of(self, profile: Size, point: Vector) -> F64 {
  leftness(@profiles[profile].left, @profiles[profile].right, point)
}

fn River.is_between_banks(self, reach: Size, point: Vector) -> Bool {
  upper = @profiles[reach]
  lower = @profiles[reach + 1]
  leftness(upper.left, lower.left, point) <= 0.0 <= leftness(upper.right, lower.right, point)
}

// A line that slides down the reach, with its ends on the banks, passes over the point just once.
// The quadratic says how far it has slid by then, in a form that also holds for parallel sections.
pub fn River.spot_in(self, reach: Size, point: Vector) -> Spot {
  upper = @profiles[reach]
  lower = @profiles[reach + 1]
  span = upper.right - upper.left
  span_change = lower.right - lower.left - span
  bank = lower.left - upper.left
  offset = point - upper.left

  a = -span_change.cross(bank)
  b = span_change.cross(offset) - span.cross(bank)
  c = span.cross(offset)
  along = 2.0 * c / (max(b * b - 4.0 * a * c, 0.0).sqrt() - b)
  if @reaches[reach].is_step {
    way = @reaches[reach].way_down(0.0)
    return Spot { reach, along, across: offset.cross(way) / span.cross(way) }
  }

  line = span + span_change * along
  Spot { reach, along, across: (offset - bank * along).dot(line) / line.length_squared() }
}

fn River.sample_at(self, spot: Spot) -> Sample {
  (upper, lower) = @samples_in_line(spot.reach, spot.across)
  upper + (lower - upper) * spot.along
}

// The charted depths where one line of the water enters a reach, and where it leaves.
pub inline fn River.depths_in_line(self, reach: Size, across: F64) -> (F64, F64) {
  (upper, lower) = @samples_in_line(reach, across)
  (upper.depth_m, lower.depth_m)
}

// The samples where one line of the water enters a reach, and where it leaves.
inline fn River.samples_in_line(self, reach: Size, across: F64) -> (Sample, Sample) {
  (
    @profiles[reach].sample_at(across),
    @profiles[reach + 1].sample_at(@reaches[reach].on_lower(across)),
  )
}

// Beyond a bank, this is the sample at that bank.
fn Profile.sample_at(self, across: F64) -> Sample {
  next = 1 + @fractions[1..@fractions.size - 1].partition_point(fraction => fraction <= across)
  share = (across - @fractions[next - 1]) / (@fractions[next] - @fractions[next - 1])
  @samples[next - 1] + (@samples[next] - @samples[next - 1]) * share.clamp(0.0, 1.0)
}
