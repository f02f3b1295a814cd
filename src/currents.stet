// How fast the water runs at a spot on the chart, and which way, at any state of the tide.
part of river

// A net that's this near a section is measured against the reaches on both sides of it.
const turning_m = 10.0

// The water is slack when the ebb and the flood are equally strong, but for the rounding of floats.
const slack_mps = 1e-9

pub data Water { depth_m: F64, current: Vector }

// A velocity on a compass bearing, plus a speed down the channel, whichever way that runs.
data Current { on_bearing: Vector = Vec2.zero(), seaward_mps: F64 = 0.0 }

Current is vector

fn Current.velocity(self, seaward: Vector) -> Vector { @on_bearing + seaward * @seaward_mps }

fn Reading.sample(self) -> Sample {
  ebb = (current_toward(@ebb_toward) else Current { seaward_mps: 1.0 }) * @ebb_mps
  flood = (current_toward(@flood_toward) else Current { seaward_mps: -1.0 }) * @flood_mps
  Sample { depth_m: @depth_m, steady: (ebb + flood) / 2.0, tidal: (ebb - flood) / 2.0 }
}

fn current_toward(degrees: Bearing?) -> Current? { Current { on_bearing: heading(try degrees) } }

// The river as if every ebb and flood had been measured this much faster, or slower if it's
// negative.
pub fn River.faster_by(self, percent: Int) -> River {
  factor = F64(100 + percent) / 100.0
  var river = self
  for edit profile in river.profiles {
    for edit sample in profile.samples {
      sample = Sample { ..sample, steady: sample.steady * factor, tidal: sample.tidal * factor }
    }
  }

  river
}

pub fn River.water_at(self, spot: Spot, tide: Tide) -> Water {
  sample = @sample_at(spot)
  seaward = @reaches[spot.reach].way_down(spot.across).normalize_or_zero()
  Water {
    depth_m: sample.depth_m + tide.height_m,
    current: (sample.steady + sample.tidal * tide.ebb).velocity(seaward),
  }
}

// How far a line reaches across the ebb or the flood, whichever is running at a spot. The current
// itself won't do, since it swings round through other directions as the tide turns.
pub fn River.breadth_of(self, line: Vector, spot: Spot, tide: Tide) -> F64 {
  Sample { steady, tidal, .. } = @sample_at(spot)
  seaward = @seaward_at(spot)
  (ebb, flood) = ((steady + tidal).velocity(seaward), (steady - tidal).velocity(seaward))
  across_ebb = line.cross(ebb.normalize() else seaward).abs()
  across_flood = line.cross(flood.normalize() else seaward).abs()

  // The current is a blend of the two, and the one that's running has the larger part in it.
  lead_mps = (ebb * (1.0 + tide.ebb)).length() - (flood * (1.0 - tide.ebb)).length()
  if lead_mps.abs() < slack_mps { return max(across_ebb, across_flood) }
  if lead_mps > 0.0 { across_ebb } else { across_flood }
}

// The unit vector down the channel. On a section, it's halfway between those of the two reaches.
fn River.seaward_at(self, spot: Spot) -> Vector {
  way = @reaches[spot.reach].way_down(spot.across)
  neighbour = if spot.along < 0.5 {
    max(spot.reach - 1, 0)
  } else {
    min(spot.reach + 1, @profiles.size - 2)
  }

  beyond = @reaches[neighbour].way_down(spot.across.clamp(0.0, 1.0)).normalize_or_zero()
  to_section_m = way.length() * min(spot.along, 1.0 - spot.along)
  share = max(1.0 - to_section_m / turning_m, 0.0) / 2.0
  way.normalize_or_zero().mix(beyond, share).normalize_or_zero()
}
