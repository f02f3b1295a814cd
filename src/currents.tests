// This shares the helpers in river.tests, as currents.stet is part of that module.
import ./helpers/basics { is_close }
import ./helpers/rivers { Banks, banks_at, raised_ebb }

fn River.has(self, east: F64, north: F64, tide: Tide, depth_m: F64, current: Vector) -> Bool {
  spot = @find(vec2(east, north)) else return false
  water = @water_at(spot, tide)
  is_close(water.depth_m, depth_m) and is_close((water.current - current).length(), 0.0)
}

test "the water is as measured at a reading, blends between them, and fades at the banks" {
  expect deepening().has(500.0, 0.0, raised_ebb, 12.0, vec2(0.0, 1.0))
  expect deepening().has(500.0, 250.0, raised_ebb, 14.5, vec2(0.0, 1.25))
  expect deepening().has(750.0, 1000.0, raised_ebb, 12.0, vec2(0.0, 1.0))
  expect deepening().has(each(0.0, 1000.0), 500.0, raised_ebb, 2.0, vec2(0.0, 0.0))
}

test "the flood runs upstream, and the river's own flow is left when the tide stands" {
  expect deepening().has(500.0, 0.0, Tide { height_m: 0.0, ebb: -1.0 }, 10.0, vec2(0.0, -0.5))
  expect deepening().has(500.0, 0.0, Tide { height_m: 0.0, ebb: 0.0 }, 10.0, vec2(0.0, 0.25))
}

test "a measured bearing overrides the channel's" {
  eastward = Reading { ..reading(500.0, 10.0, 1.0), ebb_toward: 90.0 }
  river = River.new([banks_at(0.0).section([eastward]), banks_at(1000.0).section([eastward])])
  expect river.has(500.0, 500.0, raised_ebb, 12.0, vec2(1.0, 0.0))
}

test "however a river winds, a current with no bearing keeps its speed and its side" (
  shifts: [(i8, i8, u8, i8); 4],
  along: Percent,
  across: Percent,
) {
  var sections = List<Section>(), north = 0.0
  for (west, east, length, slant) in shifts {
    north += 400.0 + 20.0 * F64(length)
    left = vec2(3.0 * F64(west), north)
    right = vec2(1000.0 + 3.0 * F64(east), north + F64(slant) / 2.0)
    sections.push(Banks { left, right }.even(reading(0.0, 10.0, 1.0)))
  }

  river = River.new(sections)
  for reach in 0..3 {
    upper = sections[reach].point_at(F64(across) / 100.0)
    lower = sections[reach + 1].point_at(F64(across) / 100.0)
    seaward = (lower - upper).normalize_or_zero()
    spot = river.follow(reach, upper.mix(lower, F64(along) / 100.0))
    if (lower - upper).length() * F64(min(along, 100 - along)) / 100.0 >= 10.0 {
      expect is_close((river.seaward_at(spot) - seaward).length(), 0.0)
    }

    for (ebb, speed) in [(1.0, 1.0), (0.0, 0.25), (-1.0, -0.5)] {
      current = river.water_at(spot, Tide { height_m: 0.0, ebb }).current
      expect is_close((current - seaward * speed).length(), 0.0)
    }
  }
}

test "the water is nowhere deeper or faster than at the readings around it" (
  depths: [Depth; 2],
  speeds: [Speed; 2],
  across: Percent,
) {
  readings = [reading(300.0, depths[0], speeds[0]), reading(600.0, depths[1], speeds[1])]
  river = River.new([banks_at(0.0).section(readings), banks_at(1000.0).section(readings)])
  water = river.water_at(river.follow(0, vec2(10.0 * F64(across), 500.0)), raised_ebb)
  around = if across < 30 {
    readings[..1]
  } else if across > 60 {
    readings[1..]
  } else {
    readings[..]
  }

  expect around.any(near => water.depth_m <= near.depth_m + raised_ebb.height_m + 1e-6)
  expect around.any(near => water.current.length() <= near.ebb_mps + 1e-6)
}

type Measured = on_flood | on_ebb | on_both
type Degrees = Int where 0 <= it <= 360

test "the ebb and the flood each run on their own bearing, or else along the channel" (
  bearings: [Degrees; 2],
  speeds: [Speed; 2],
) {
  measured = each(Measured.all)
  ebb_toward: Bearing? = if measured == :on_flood { none } else { F64(bearings[0]) }
  flood_toward: Bearing? = if measured == :on_ebb { none } else { F64(bearings[1]) }
  readings = [
    Reading { ..reading(500.0, 10.0, speeds[0]), flood_mps: speeds[1], ebb_toward, flood_toward },
  ]

  river = River.new([banks_at(0.0).section(readings), banks_at(1000.0).section(readings)])
  angles = [ebb_toward else 0.0, flood_toward else 180.0].map(degrees => degrees.to_radians())
  ebb = vec2(angles[0].sin(), angles[0].cos()) * speeds[0]
  flood = vec2(angles[1].sin(), angles[1].cos()) * speeds[1]
  for (strength, current) in [(1.0, ebb), (-1.0, flood), (0.0, (ebb + flood) / 2.0)] {
    expect river.has(500.0, 500.0, Tide { height_m: 0.0, ebb: strength }, 10.0, current)
  }
}
