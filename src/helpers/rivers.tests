// Rivers for tests, and a fishery to put on them.
import vectors { vec2 }
import ../drift { Fishery, Minutes, Place, Practice }
import ../river { Depth, Reading, River, Section, Speed, Vector }
import ../tide { Tide, TideTable, Turn }
import ./basics { at, panel, rig_of }

// The ebb runs just as it was measured, and the depths are as they're charted.
pub const full_ebb = Tide { height_m: 0.0, ebb: 1.0 }

// The same, but with 2 m more water.
pub const raised_ebb = Tide { ..full_ebb, height_m: 2.0 }

// A net goes with the water halfway down it, and the current slows toward the bed by a power of
// 1/7. So in 500 m of water, a net that's 6 m deep has (497 / 500)^(1/7) of the surface's speed.
pub const deep_drift_share = 0.99914

// What a test's readings are, unless it says otherwise.
pub const plain_water = Reading { from_left_m: 0.0, depth_m: 20.0, ebb_mps: 1.0, flood_mps: 1.0 }

// The two ends of a section.
pub data Banks { left: Vector, right: Vector }

// The banks of a river that runs north to the sea.
pub fn banks_at(north: F64, west: F64 = 0.0, east: F64 = 1000.0) -> Banks {
  Banks { left: vec2(west, north), right: vec2(east, north) }
}

pub fn Banks.width_m(self) -> F64 { (@right - @left).length() }

pub fn Banks.section(self, readings: [Reading]) -> Section {
  Section { left: [@left.x, @left.y], right: [@right.x, @right.y], readings }
}

// A section with this water from bank to bank.
pub fn Banks.even(self, water: Reading = plain_water) -> Section {
  @section([0.0, @width_m()].map(from_left_m => Reading { ..water, from_left_m }))
}

// A section with that water's currents, and these depths at these distances from its left bank.
pub fn Banks.sounded(self, depths: [(F64, Depth)], water: Reading = plain_water) -> Section {
  @section(depths.map(((from_left_m, depth_m)) => Reading { ..water, from_left_m, depth_m }))
}

// A river that runs 20 km north to the sea and is 1000 m wide, with the same section at each end.
pub fn straight_sections(section_on: fn(Banks) -> Section) -> List<Section> {
  [section_on(banks_at(0.0)), section_on(banks_at(20_000.0))]
}

// That river, with an ebb and a flood of these speeds at even spaces from bank to bank.
pub fn canal(depth_m: Depth, speeds: [Speed]) -> River {
  var readings = List<Reading>()
  for i, speed in speeds {
    from_left_m = 1000.0 * F64(i) / F64(speeds.size - 1)
    readings.push(Reading { from_left_m, depth_m, ebb_mps: speed, flood_mps: speed })
  }

  River.new(straight_sections(banks => banks.section(readings)))
}

// A net of 200 m, for drifts of up to two hours. The tide ebbs from 18:00 until midnight on
// 2027-01-09, and then floods until 06:00, where the table ends.
pub fn fishery_on(river: River) -> Fishery {
  turns: List<Turn> = [
    Turn { time: at("2027-01-09 18:00"), height_m: 2.0 },
    Turn { time: at("2027-01-10 00:00"), height_m: 0.0 },
    Turn { time: at("2027-01-10 06:00"), height_m: 2.0 },
  ]

  Fishery {
    river,
    tides: TideTable { measured_range_m: 2.0, turns },
    rig: rig_of(List.filled(4, panel(50.0))),
    practice: Practice { haul_minutes: 20, longest_drift_minutes: 120, least_spread_percent: 60 },
  }
}

// The same, but with drifts of up to this many minutes and a haul of one.
pub fn brief_fishery_on(river: River, minutes: Minutes) -> Fishery {
  var fishery = fishery_on(river)
  fishery.practice.haul_minutes = 1
  fishery.practice.longest_drift_minutes = minutes
  fishery
}

pub const midstream = Place { name: "midstream", from: [400.0, 5000.0], toward: 90.0 }
