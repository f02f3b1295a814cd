// Rivers for tests, and a fishery to put on them.
import ../drift { Fishery, Place, Practice }
import ../river { Depth, Reading, River, Section, Speed }
import ../tide { TideTable, Turn }
import ./basics { at, panel, rig_of }

// A river that runs 20 km north to the sea and is 1000 m wide. Its ebb and its flood have these
// speeds at even spaces from bank to bank.
pub fn canal(depth_m: Depth, speeds: [Speed]) -> River {
  var readings = List<Reading>()
  for i, speed in speeds {
    from_left_m = 1000.0 * F64(i) / F64(speeds.size - 1)
    readings.push(Reading { from_left_m, depth_m, ebb_mps: speed, flood_mps: speed })
  }

  River.new([
    Section { left: [0.0, 0.0], right: [1000.0, 0.0], readings },
    Section { left: [0.0, 20_000.0], right: [1000.0, 20_000.0], readings },
  ])
}

// A net of 200 m, for drifts of up to two hours. The tide ebbs from 18:00 until midnight on
// 2027-01-09, and then floods until 06:00, where the table ends.
pub fn fishery_on(river: River) -> Fishery {
  turns: List<Turn> = [
    Turn { time: at("2027-01-09 18:00"), height_m: 2.0 },
    Turn { time: at("2027-01-10 00:00"), height_m: 0.0 },
    Turn { time: at("2027-01-10 06:00"), height_m: 2.0 },
  ]

  Fishery {
    river,
    tides: TideTable { measured_range_m: 2.0, turns },
    rig: rig_of(List.filled(4, panel(50.0))),
    practice: Practice { haul_minutes: 20, longest_drift_minutes: 120, least_spread_percent: 60 },
  }
}

pub const midstream = Place { name: "midstream", from: [400.0, 5000.0], toward: 90.0 }
